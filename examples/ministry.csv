Task,Architectural plans,Structural figures,Cost estimate,Site survey,Heating and air,Ministry brief,Facade design,Foundations,Fire safety,Tender documents,Budget approval,Soil report
Architectural plans,,1,,3,1,3!,,,2!,,,
Structural figures,3!,,,,,,2,1,,,,
Cost estimate,2,2,,,1,,,,,,1,
Site survey,,,,,,,,,,,,
Heating and air,3,,,,,,2,,,,,
Ministry brief,,,,,,,,,,,,
Facade design,3,,,,,,,,,,,
Foundations,,3,,,,,,,,,,3!
Fire safety,3!,,,,,,,,,,,
Tender documents,3,,,,,,,2,,,3!,
Budget approval,,,3!,,,1,,,,,,
Soil report,,,,2,,,,,,,,

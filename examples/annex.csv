Task,Survey,Plans,Figures,Tender
Survey,,,,
Plans,3,,1,
Figures,,3!,,
Tender,,3,2,

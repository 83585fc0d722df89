# Who Waits for Whom

A square table of information needs among design teams, which exposes circular waiting and suggests
the assumptions that would let the work begin.

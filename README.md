# Evidence Custody Continuity

An HTTP service that builds exhibit custody timelines from the statements of custodians.

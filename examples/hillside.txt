# Two transformers feed a hillside. P3 is a spur with no homes yet, and P5 is a spare pole.
#
#   T1 - P1 - P2 - P3      P5      P4 - T2
#        |    |                    |
#        H1   H2                   H3
survey begin
survey transformer T1
survey transformer T2
survey pole P1
survey pole P2
survey pole P3
survey pole P4
survey pole P5
survey home H1 4
survey home H2 4
survey home H3 6
survey add T1 P1 15
survey add P1 P2 15
survey add P2 P3 10
survey add T2 P4 20
survey add P1 H1 8
survey add P2 H2 8
survey add P4 H3 8
survey commit

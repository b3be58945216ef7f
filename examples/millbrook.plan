# A village, and a very small machine.
bins 8
reserve 1 8  # rejects and overflow
passes 2

route North
  odd 1 to 19 Elm Street
    skip 13  # its door is on Mill Lane
    add 7A 7B after 7
  even 12 to 2 Elm Street
    together 6 4 2

route Mill
  both 1 to 8 Mill Lane
  at 13 Elm Street

route Harbor
  even 2 to 30 Quay Road
  odd 21 to 1 Quay Road

Airfoils                                                 Hours    Rate   Amount
  Setup, staffed                                          7:00  200.00  1400.00
  Setup, unstaffed                                       12:00   20.00   240.00
  Running, staffed                                       10:00  500.00  5000.00
  Running, unstaffed                                      2:00  350.00   700.00
  Overrun setup, staffed                                  0:45  200.00   150.00
  Overrun setup, unstaffed                               14:00   20.00   280.00
  Overrun running, staffed                                1:45  500.00   875.00
  Lost to a facility fault                                3:00             free
  Total                                                                 8645.00

Bridges                                                  Hours    Rate   Amount
  Setup, staffed                                          5:30  200.00  1100.00
  Running, staffed                                        9:00  500.00  4500.00
  Idle, staffed                                           3:00  100.00   300.00
  Displaced by another group                              2:30             free
  Total                                                                 5900.00

Cycling                                                  Hours    Rate   Amount
  Canceled R3, 4 working days ahead, 50% fee, staffed    10:00  100.00   500.00
  Canceled R3, 4 working days ahead, 50% fee, unstaffed  14:00   10.00    70.00
  Canceled R3, filled again                              10:00             free
  Total                                                                  570.00

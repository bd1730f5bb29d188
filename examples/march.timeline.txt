From              To                Hours  Staffing   Group     What
2027-03-01 08:00  2027-03-01 13:00   5:00  staffed    Airfoils  Setup
2027-03-01 13:00  2027-03-01 18:00   5:00  staffed    Airfoils  Running
2027-03-01 18:00  2027-03-01 20:00   2:00  unstaffed  Airfoils  Running
2027-03-01 20:00  2027-03-02 08:00  12:00  unstaffed  Airfoils  Setup
2027-03-02 08:00  2027-03-02 09:00   1:00  staffed    Airfoils  Setup
2027-03-02 09:00  2027-03-02 14:00   5:00  staffed    Airfoils  Running
2027-03-02 14:00  2027-03-02 17:00   3:00  staffed    Airfoils  Lost to a facility fault (free)
2027-03-02 17:00  2027-03-02 18:00   1:00  staffed    Airfoils  Setup
2027-03-02 18:00  2027-03-03 08:00  14:00  unstaffed  Airfoils  Overrun setup
2027-03-03 08:00  2027-03-03 09:45   1:45  staffed    Airfoils  Overrun running
                                                      Bridges   Displaced by another group (free)
2027-03-03 09:45  2027-03-03 10:30   0:45  staffed    Airfoils  Overrun setup
                                                      Bridges   Displaced by another group (free)
2027-03-03 10:30  2027-03-03 13:00   2:30  staffed    Bridges   Setup
2027-03-03 13:00  2027-03-03 17:00   4:00  staffed    Bridges   Running
2027-03-03 17:00  2027-03-03 18:00   1:00  staffed    Bridges   Setup
2027-03-04 08:00  2027-03-04 09:00   1:00  staffed    Bridges   Setup
                                                      Cycling   Canceled R3, filled again (free)
2027-03-04 09:00  2027-03-04 14:00   5:00  staffed    Bridges   Running
                                                      Cycling   Canceled R3, filled again (free)
2027-03-04 14:00  2027-03-04 15:00   1:00  staffed    Bridges   Setup
                                                      Cycling   Canceled R3, filled again (free)
2027-03-04 15:00  2027-03-04 18:00   3:00  staffed    Bridges   Idle
                                                      Cycling   Canceled R3, filled again (free)
2027-03-04 18:00  2027-03-05 08:00  14:00  unstaffed  Cycling   Canceled R3, 4 working days ahead, 50% fee
2027-03-05 08:00  2027-03-05 18:00  10:00  staffed    Cycling   Canceled R3, 4 working days ahead, 50% fee

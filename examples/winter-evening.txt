Switching timetable
Time              Switch  Feeder        Load kVA  Oil °C  Winding °C  Minutes off  Extra minutes
2027-07-14 14:00  off     Station Road      6000    51.4        68.4
2027-07-14 16:00  off     Extension 4          0    49.3        64.4
2027-07-14 16:00  off     Hillside             0    49.3        64.4
2027-07-14 16:00  off     Market               0    49.3        64.4
2027-07-14 16:00  off     Hospital             0    49.3        64.4
2027-07-14 16:00  off     Water pumps          0    49.3        64.4
2027-07-14 18:30  on      Hospital         14192    32.0        28.4          150              0
2027-07-14 18:30  on      Water pumps      14192    32.0        28.4          150              0
2027-07-14 18:30  on      Station Road     14192    32.0        28.4          270              0
2027-07-14 18:30  on      Extension 4      14192    32.0        28.4          150              0
2027-07-14 18:30  on      Market           14192    32.0        28.4          150              0
2027-07-14 19:02  on      Hillside         16828    47.8        94.6          182             32

Extra outage
Feeder        Essential  Extra minutes  For load  For heat  For switching
Extension 4   no                     0         0         0              0
Hillside      no                    32         0        32              0
Station Road  no                     0         0         0              0
Market        no                     0         0         0              0
Hospital      yes                    0         0         0              0
Water pumps   yes                    0         0         0              0

Heat and aging
                                  This timetable       All at once
Peak winding °C                            119.9             132.5
  reached at                    2027-07-14 19:29  2027-07-14 19:10
Peak oil °C                                 64.5              67.9
  reached at                    2027-07-14 20:00  2027-07-14 19:43
Minutes at or over the limit                   0                40
Insulation life used, hours                 7.91             26.99
Peak load kVA                              16828             19102
  reached at                    2027-07-14 19:02  2027-07-14 18:30
Minutes past an overload limit                 0                 0

This timetable stays under the limit (winding 120 °C, oil 105 °C).

Switching timetable
Time              Switch  Feeder        Load kVA  Oil °C  Winding °C  Minutes off  Extra minutes
2027-07-14 14:00  off     Station Road      6000    51.4        68.4
2027-07-14 16:00  off     Extension 4          0    49.3        64.4
2027-07-14 16:00  off     Hillside             0    49.3        64.4
2027-07-14 16:00  off     Market               0    49.3        64.4
2027-07-14 16:00  off     Hospital             0    49.3        64.4
2027-07-14 16:00  off     Water pumps          0    49.3        64.4
2027-07-14 18:30  on      Hospital          1260    32.0        28.4          150              0
2027-07-14 18:33  on      Water pumps       2240    31.8        28.8          153              3
2027-07-14 18:36  on      Station Road      7024    31.7        29.6          276              6
2027-07-14 18:39  on      Extension 4      12667    32.1        34.0          159              9
2027-07-14 18:42  on      Market           13948    33.6        43.6          162             12
2027-07-14 19:07  on      Hillside         17138    45.7        91.3          187             37

Extra outage
Feeder        Essential  Extra minutes  For load  For heat  For switching
Extension 4   no                     9         0         0              9
Hillside      no                    37        18        10              9
Station Road  no                     6         0         0              6
Market        no                    12         0         0             12
Hospital      yes                    0         0         0              0
Water pumps   yes                    3         0         0              3

Heat and aging
                                  This timetable       All at once
Peak winding °C                            119.8             132.5
  reached at                    2027-07-14 19:34  2027-07-14 19:10
Peak oil °C                                 63.7              67.9
  reached at                    2027-07-14 20:06  2027-07-14 19:43
Minutes at or over the limit                   0                40
Insulation life used, hours                 7.66             26.99
Peak load kVA                              17138             19102
  reached at                    2027-07-14 19:07  2027-07-14 18:30
Minutes past an overload limit                 0                29

This timetable stays under the limit (winding 120 °C, oil 105 °C).
This timetable keeps to its overload limits.
The surge may be too low: rebound "homes" ends at 270 minutes, but is used for 276.
The surge may be too low: rebound "business" ends at 120 minutes, but is used for 162.

// Whole reports with notes on rebounds.
import server/scenarios
import ../main { check_report }
import ../study_json { StudyJson, evening, example, feeder, outage, rebound, timed }

test "an outage that's longer than its rebound covers gets a note" with scenarios {
  var study = StudyJson { ..example(), outages: [outage("14:00", "18:30")] }
  study.rebounds["homes"].growth.retain(point => point.outage_minutes != 270.0)
  report = """
    Switching timetable
    Time              Switch  Feeder        Load kVA  Oil °C  Winding °C  Minutes off  Extra minutes
    2027-07-14 14:00  off     Extension 4          0    51.4        68.4
    2027-07-14 14:00  off     Hillside             0    51.4        68.4
    2027-07-14 14:00  off     Station Road         0    51.4        68.4
    2027-07-14 14:00  off     Market               0    51.4        68.4
    2027-07-14 14:00  off     Hospital             0    51.4        68.4
    2027-07-14 14:00  off     Water pumps          0    51.4        68.4
    2027-07-14 18:30  on      Hospital          1260    29.0        27.7          270              0
    2027-07-14 18:33  on      Water pumps       2240    28.9        28.1          273              3
    2027-07-14 18:36  on      Extension 4       7720    28.9        29.0          276              6
    2027-07-14 18:39  on      Hillside         12390    29.5        34.1          279              9
    2027-07-14 18:42  on      Station Road     16415    31.0        43.3          282             12
    2027-07-14 18:45  on      Market           17617    33.5        56.1          285             15

    Extra outage
    Feeder        Essential  Extra minutes  For load  For heat  For switching
    Extension 4   no                     6         0         0              6
    Hillside      no                     9         0         0              9
    Station Road  no                    12         0         0             12
    Market        no                    15         0         0             15
    Hospital      yes                    0         0         0              0
    Water pumps   yes                    3         0         0              3

    Heat and aging
                                      This timetable       All at once
    Peak winding °C                            116.2             120.1
      reached at                    2027-07-14 19:16  2027-07-14 19:07
    Peak oil °C                                 59.7              61.5
      reached at                    2027-07-14 20:01  2027-07-14 19:50
    Minutes at or over the limit                   0                 4
    Insulation life used, hours                 4.92              7.39
    Peak load kVA                              17617             18163
      reached at                    2027-07-14 18:45  2027-07-14 18:30
    Minutes past an overload limit                 0                 7

    This timetable stays under the limit (winding 120 °C, oil 105 °C).
    This timetable keeps to its overload limits.
    The surge may be too low: rebound "homes" ends at 120 minutes, but is used for 282.
    The surge may be too low: rebound "business" ends at 120 minutes, but is used for 285.

    """
  check_report(study, 0, report)
}

// Shops is off for exactly its last point's 60 minutes. Flats is only past it by what's carried
// over.
test "the notes on rebounds come last, in the order that the feeders name them" with scenarios {
  names: List<Text> = ["flats", "mill", "shops", "homes"]
  study = StudyJson {
    ..evening(),
    minutes_between_closings: 1.0,
    rebounds: Map.of(names, name => (name, rebound(outage_minutes: 60.0))),
    feeders: [
      feeder("Shops", 100.0, rebound: "shops"),
      feeder("Mill", 80.0, rebound: "mill"),
      timed(feeder("Flats", 60.0, rebound: "flats")),
    ],
    outages: [
      outage("20:30", "21:30", ["Shops", "Mill"]),
      outage("17:00", "17:50", ["Flats"]),
      outage("18:10", "19:00", ["Flats"]),
    ],
  }

  report = """
    Switching timetable
    Time              Switch  Feeder  Load kVA  Oil °C  Winding °C  Minutes off  Extra minutes
    2027-07-14 17:00  off     Flats        180    28.9        32.9
    2027-07-14 17:50  timer   Flats        290    28.4        30.6           50              0
    2027-07-14 18:10  off     Flats        180    28.6        33.1
    2027-07-14 19:00  timer   Flats        300    28.2        30.6           50              0
    2027-07-14 20:30  off     Shops         60    28.7        33.0
    2027-07-14 20:30  off     Mill          60    28.7        33.0
    2027-07-14 21:30  on      Shops        260    27.6        26.8           60              0
    2027-07-14 21:31  on      Mill         420    27.6        27.1           61              1

    Extra outage
    Feeder  Essential  Extra minutes  For load  For heat  For switching
    Shops   no                     0         0         0              0
    Mill    no                     1         0         0              1
    Flats   no                     0         0         0              0

    Heat and aging
                                      This timetable       All at once
    Peak winding °C                             35.3              35.3
      reached at                    2027-07-14 21:55  2027-07-14 21:54
    Peak oil °C                                 28.9              28.9
      reached at                    2027-07-14 16:00  2027-07-14 16:00
    Minutes at or over the limit                   0                 0
    Insulation life used, hours                 0.00              0.00
    Peak load kVA                                420               420
      reached at                    2027-07-14 21:31  2027-07-14 21:30
    Minutes past an overload limit                 0                 0

    This timetable stays under the limit (winding 140 °C).
    The study ends too soon, so the peaks and aging may miss some surge.
    The surge may be too low: rebound "mill" ends at 60 minutes, but is used for 61.
    The surge may be too low: rebound "flats" ends at 60 minutes, but is used for 65.

    """
  check_report(study, 0, report)
}

Review copy from plantset

== wellhead-w1.conf, for [wells.w1]

Field          Setting            Original                            Converted  Exported  Unit      Rounding  Min          Max                     From
TRIP_PRESSURE  trip_pressure      design_pressure - 1.5 bar                1347      1347  kPaa      floor     97 (0 barg)  1497 (design_pressure)  line 7, inherited from [wells]
ALARM_TEMP     alarm_temperature  max_temperature - 15 delta_degF  2316.6666...      2317  0.1 degC  nearest   0            2600 (260 degC)         line 6, inherited from [wells]

Using
  air_pressure     0.97 bara  line 2, inherited from the top level
  design_pressure  14 barg    line 10
  max_temperature  240 degC   line 5, inherited from [wells]

== wellhead-w2.conf, for [wells.w2]

Field          Setting            Original                            Converted  Exported  Unit      Rounding  Min            Max                             From
TRIP_PRESSURE  trip_pressure      design_pressure - 1.5 bar        1529.2941...      1529  kPaa      floor     93.5 (0 barg)  1679.2941... (design_pressure)  line 7, inherited from [wells]
ALARM_TEMP     alarm_temperature  max_temperature - 15 delta_degF  2238.8888...      2239  0.1 degC  nearest   0              2600 (260 degC)                 line 6, inherited from [wells]

Using
  air_pressure     935 mbara  line 14
  design_pressure  230 psig   line 15
  max_temperature  450 degF   line 16

== separator.conf, for [separators.s1]

Field   Setting         Original             Converted  Exported  Unit  Rounding  Min  Max  From
INFLOW  inflow          sum(wells.*.flow)  62.72222...      62.7  kg/s  nearest   -    80   line 20
STEAM   steam_fraction  18 %                        18        18  %     -         0    100  line 21

Using
  flow in [wells.w1]  125 t/h  line 11
  flow in [wells.w2]  28 kg/s  line 17

== pump.conf, for [pumps.reinjection]

Field    Setting       Original                                Converted  Exported  Unit    Rounding  Min  Max   From
FLOW     flow          separators.s1.brine_flow / 917 kg/m3  889.0047...       890  gpm     ceiling   200  1000  line 25
WARM_UP  warm_up_rate  2 degC/min                                    216       216  degF/h  -         -    250   line 26

Using
  brine_flow in [separators.s1]  inflow * (1 - steam_fraction)  line 22

# Every section inherits this, unless it sets its own.
air_pressure = 0.97 bara

[wells]
max_temperature = 240 degC
alarm_temperature = max_temperature - 15 delta_degF
trip_pressure = design_pressure - 1.5 bar   # Each well gives its own design_pressure.

[wells.w1]
design_pressure = 14 barg
flow = 125 t/h

[wells.w2]
air_pressure = 935 mbara   # It's further up the hill.
design_pressure = 230 psig
max_temperature = 450 degF
flow = 28 kg/s

[separators.s1]
inflow = sum(wells.*.flow)
steam_fraction = 18 %
brine_flow = inflow * (1 - steam_fraction)

[pumps.reinjection]
flow = separators.s1.brine_flow / 917 kg/m3
warm_up_rate = 2 degC/min

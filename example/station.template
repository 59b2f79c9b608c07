[wellhead for wells.*]
TRIP_PRESSURE = trip_pressure in kPaa, round floor, min 0 barg, max design_pressure
ALARM_TEMP = alarm_temperature in 0.1 degC, round nearest, min 0, max 260 degC

[separator for separators.s1]
INFLOW = inflow in kg/s, decimals 1, round nearest, max 80
STEAM = steam_fraction in %, min 0, max 100

[pump for pumps.reinjection]
FLOW = flow in gpm, round ceiling, min 200, max 1000
WARM_UP = warm_up_rate in degF/h, max 250

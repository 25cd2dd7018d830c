# A 12 V transformer, a bridge and a reservoir capacitor, plugged in at the crest of the mains.
source    V1 ac  ret  sine=17 frequency=60 phase=90
resistor  Rw ac  in   0.5      # the transformer's winding
diode     D1 in  out  max_current=30 max_voltage=50
diode     D2 ret out  max_current=30 max_voltage=50
diode     D3 0   in
diode     D4 0   ret
capacitor C1 out 0    2200uF max_voltage=25
resistor  RL out 0    22

run   200ms
watch v(out) i(D1) i(C1)

# A 12 V to 5 V buck converter with no soft start, which overshoots its capacitor's rating.
source    V1 in  0   12
switch    S1 in  sw  frequency=100k duty=45% resistance=50m
diode     D1 0   sw  drop=0.4 saturation=10u
inductor  L1 sw  out 47uH  max_current=10
capacitor C1 out 0   100uF max_voltage=6.3
resistor  RL out 0   5

run   10ms
every 1ms
watch v(out) i(L1)

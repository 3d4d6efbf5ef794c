pilots Ada Bo Cy Dee
voters Head Quay Tern
newcomers Osprey Light Petrel
seed 7
ask Tern cancel Ship-1
wait 38ms
repeat 1 at Tern
wait 623ms
network loss 20% repeats 50% delay 1ms..30ms
wait 1.486s
wait 23ms
wait 90ms
ask Head assign Ship-1
wait 419ms
wait 45ms
heal
wait 416ms
start Osprey
wait 2ms
heal
split Osprey Quay
wait 9ms
ask Head assign Ship-2
wait 143ms
ask Tern voters +Osprey -Quay
wait 16ms
settle
show

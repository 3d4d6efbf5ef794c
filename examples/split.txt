# The network splits halfway through a change of voters. Only Head knows that the change is
# confirmed. It ends up with the newcomers, while the other old voters still form a majority.
pilots Ada Bo Cy
voters Head Quay Tern
newcomers Osprey Petrel

ask Quay assign Aurora
start Osprey
start Petrel
wait 1s
ask Head voters +Osprey +Petrel -Quay -Tern
wait until change confirmed
split Quay Tern
show
ask Quay assign Borealis      # The old majority has to finish the change, and can't confirm this.
wait 2s
ask Osprey assign Calypso
wait 1s
show
settle
show

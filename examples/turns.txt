# Pilots take ships in turn, and repeats use no turn, over a poor radio link.
pilots Ada Bo Cy
voters Head Quay Tern
network loss 20% repeats 20% delay 10ms..60ms

ask Quay off Ada
ask Quay assign Aurora        # Ada is passed over, and keeps her place.
wait 2s
repeat 2 at Tern              # The same request, at another node.
ask Head assign Aurora        # A new request for the same ship.
ask Head on Ada
wait 1s
crash Head
crash Quay
crash Tern
start Quay
start Tern
ask Tern assign Borealis
wait 3s
show
settle

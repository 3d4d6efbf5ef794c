pilots Ada Bo
voters Head Quay Tern
ask Quay assign Aurora
wait 1s
crash Head
ask Tern assign Borealis
ask Tern assign Calypso
wait 2s
ask Quay finish Aurora
wait 1s
show

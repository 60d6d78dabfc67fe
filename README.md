# Buoy history by refinement
A UDP server that describes a buoy's long temperature record coarsely first, and then spends each small reply on the stretch that's least well described.

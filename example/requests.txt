# Charge overnight, and stand by for the evening peak.
propose night firm charge 2 10
propose peak standby discharge 18 10

# This fits the morning, but would leave too little for the evening.
propose morning firm discharge 8 4
propose morning firm discharge 8 3.6

# The other promises rely on the night's charge.
cancel night
cancel peak
cancel night

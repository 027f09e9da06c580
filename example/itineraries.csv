itinerary,flights,revenue
OSL-LHR,FF101,18000
OSL-JFK,FF101 FF200,64000
LHR-JFK,FF200,210000
MAD-JFK,FF140 FF200,48000
OSL-TOS,FF310,9000
OSL-LYR,FF310 FF666,4000

itinerary,change
OSL-JFK,12
OSL-TOS,-4.5

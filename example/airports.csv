code,handling_minutes
LHR,45
JFK,60
SFO,30

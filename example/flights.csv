flight,from,to,departs,arrives,max_bag_kg,status,bag_places
BA1,LHR,JFK,2040-05-01T08:00Z,2040-05-01T15:00Z,32,scheduled,2
BA3,LHR,JFK,2040-05-01T10:00Z,2040-05-01T17:00Z,32,scheduled,
BA9,LHR,SFO,2040-05-01T09:00Z,2040-05-01T20:00Z,32,cancelled,
AA5,JFK,SFO,2040-05-01T12:00-04:00,2040-05-01T15:00-07:00,23,scheduled,1
AA7,JFK,SFO,2040-05-01T14:00-04:00,2040-05-01T17:00-07:00,32,scheduled,1

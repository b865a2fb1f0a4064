class,capacity,priority,reserved,only for
Art,3,returning,carers=1; out of work=1,returning; out of work
Yoga,1,,,

class,capacity,priority,reserved
Art,3,returning,carers=1; out of work=1
Yoga,1,,

learner,groups,choices
Ann,,Art; Yoga
Bob,,
Cy,out of work,Yoga; Art
Dee,returning,Art
Zoë,out of work,Art

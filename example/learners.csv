learner,groups,choices
Ann,,Art; Yoga
Bob,,Art; Yoga
Cy,out of work,Yoga; Art
Dee,returning,Art
Zoë,out of work,Art

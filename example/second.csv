household,person,edition,age,sex,works,hours,children
102,1,1,,,1,40,
104,1,2,,,,40,

household,person,edition,age,sex,works,hours,children
101,1,2,34,2,1,38,0
101,2,2,4,1,skipped,skipped,skipped
102,1,1,51,1,missed,undecidable,absent
102,2,1,6,2,unexpected:1,skipped,absent
103,1,2,refused,2,undecidable:0,undecidable,undecidable
104,1,2,29,2,1,invalid:400,refused

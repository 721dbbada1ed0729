line,agreed,note
Contractor row 13,"$4,500.00",met on site
Adjuster row 2,contractor quantities,measured again
Adjuster row 3,adjuster,

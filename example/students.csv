name,age,medications
Ana Diaz,5,
Ben Ito,5,inhaler
Cleo Park,5,
Dev Rao,8,insulin
Eli Stone,8,
Fay Wong,9,epinephrine; inhaler
Gus Berg,9,
Hana Sato,10,
Ivo Novak,10,
Jo Reyes,11,

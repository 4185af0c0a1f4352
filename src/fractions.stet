// The fractions that cooks and carpenters write, such as "¾" and "3/16".

pub type Denominator = Int where it is 2 | 3 | 4 | 8 | 16 | 32 | 64

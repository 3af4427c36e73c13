# Each question, with the codes that it allows.
question age       0..120
question sex       1..2         # 1 male, 2 female
question works     0..1
question hours     0..168
question children  0..30, 99    # 99 doesn't know

# Each edition of the form, with its questions in the order that it asks them.
edition 1
  sex
  age
  works     if age >= 15
  hours     if works = 1

edition 2
  age
  sex
  children  if sex = 2 and age >= 12
  works     if age >= 15
  hours     if works = 1

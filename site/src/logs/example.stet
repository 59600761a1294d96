// A match that's small enough to check by hand. At 50 ticks a second, tick 3 starts at 60 ms.
pub const example_log = """
  # One line for each input that reaches a machine.
  rate 50
  tick from to  buttons arrival_ms

  # Bo's ticks 4 to 7 are held up, and land together.
  0    Bo   Ana -       35
  1    Bo   Ana -       55
  2    Bo   Ana →       75
  3    Bo   Ana →       95
  4    Bo   Ana →       195
  5    Bo   Ana A+→     196
  6    Bo   Ana A+→     197
  7    Bo   Ana →       198
  8    Bo   Ana →       215
  9    Bo   Ana →       216

  # Ana's tick 7 overtakes 6, and 3 comes twice.
  0    Ana  Bo  -       0
  1    Ana  Bo  -       38
  2    Ana  Bo  -       58
  3    Ana  Bo  ↓       78
  3    Ana  Bo  ↓       150
  4    Ana  Bo  ↓       98
  5    Ana  Bo  ↓       118
  7    Ana  Bo  B       158
  6    Ana  Bo  B       175
  8    Ana  Bo  B       178
  9    Ana  Bo  B       198
  """

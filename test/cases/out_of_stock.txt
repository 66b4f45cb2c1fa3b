The best design found FALLS SHORT.
Neighborhoods covered: 1 of 1
Loss at the horizon: 0.69 dB, OVER the limit of 0.4 dB

DIVIDERS
Divider  Kind   Fed by       Outputs' shares
D1       80/20  transmitter  80:20

CABLES, from the top panel down
Panel  Fed by       Length m  Steps  Power %  Phase °  Cable
    1  D1 output 2      3.70     74     19.3      0.0  keep
    2  D1 output 1      2.30     46     77.9      7.0  keep

MARGINS, in dB above the target
Neighborhood  Down °  Target dBu  Unfilled  566 MHz  569 MHz  572 MHz  Covered
Mill Quarter    4.01          98     +8.58    +7.90    +7.70    +7.47  yes

LOSS AT THE HORIZON, 0.41° down, in dB
566 MHz  569 MHz  572 MHz
   0.60     0.64     0.69

VERTICAL PATTERN, in dB from a perfect feed's peak
Down °  Unfilled  566 MHz  569 MHz  572 MHz
 -3.00      -1.4     -1.8     -1.7     -1.6  ###################
 -2.00      -0.8     -1.3     -1.2     -1.2  ###################
 -1.00      -0.4     -0.9     -0.9     -0.8  ###################
  0.00      -0.0     -0.6     -0.6     -0.6  ###################  < horizon
  1.00      -0.3     -0.9     -1.0     -1.0  ###################
  2.00      -0.7     -1.3     -1.4     -1.5  ###################
  3.00      -1.2     -1.8     -2.0     -2.2  ###################
  4.00      -1.8     -2.5     -2.7     -2.9  ##################   < Mill Quarter
  5.00      -2.5     -3.2     -3.4     -3.7  ##################
  6.00      -3.4     -4.0     -4.4     -4.7  ##################
  7.00      -4.5     -5.0     -5.4     -5.8  #################

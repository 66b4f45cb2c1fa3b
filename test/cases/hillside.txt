The best design found FALLS SHORT.
Neighborhoods covered: 0 of 1
Loss at the horizon: 0.29 dB, within the limit of 0.3 dB

DIVIDERS
Divider  Kind   Fed by       Outputs' shares
D1       55/45  transmitter  55:45

CABLES, from the top panel down
Panel  Fed by       Length m  Steps  Power %  Phase °
    1  D1 output 2      3.45     69     42.6      0.0
    2  D1 output 1      2.55     51     52.8    -21.2

MARGINS, in dB above the target
Neighborhood      Down °  Target dBu  Unfilled  566 MHz  569 MHz  572 MHz  Covered
Hillside      3.97..6.31         102     -2.07    +1.21    +0.41    -0.48  NO

STRETCHES, at their weakest
Neighborhood  Distance m  Height m  Short %
Hillside            1900        10        4

LOSS AT THE HORIZON, 0.41° down, in dB
566 MHz  569 MHz  572 MHz
   0.29     0.26     0.24

VERTICAL PATTERN, in dB from a perfect feed's peak
Down °  Unfilled  566 MHz  569 MHz  572 MHz
 -3.00      -3.2     -4.5     -4.2     -4.0  ##################
 -2.00      -1.6     -2.5     -2.4     -2.2  ###################
 -1.00      -0.6     -1.2     -1.1     -1.0  ###################
  0.00      -0.0     -0.4     -0.4     -0.3  ####################  < horizon
  1.00      -0.2     -0.4     -0.4     -0.4  ####################
  2.00      -0.9     -0.8     -0.8     -0.9  ###################
  3.00      -2.0     -1.6     -1.7     -1.9  ###################
  4.00      -3.7     -2.9     -3.1     -3.4  ##################    < Hillside
  5.00      -6.2     -4.9     -5.3     -5.7  #################     < Hillside
  6.00     -10.3     -7.8     -8.5     -9.2  ###############       < Hillside
  7.00     -18.7    -12.8    -14.1    -15.6  #############
  8.00     -23.2    -24.0    -26.8    -26.0  ######
  9.00     -12.3    -17.3    -15.5    -13.9  ############

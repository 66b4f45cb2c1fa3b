The best design found FALLS SHORT.
Neighborhoods covered: 0 of 1
Loss at the horizon: 0.24 dB, within the limit of 0.25 dB

DIVIDERS
Divider  Kind   Fed by       Outputs' shares
D1       55/45  transmitter  55:45

CABLES, from the top panel down
Panel  Fed by       Length m  Steps  Power %  Phase °
    1  D1 output 2      3.45     69     42.6      0.0
    2  D1 output 1      3.00     60     52.4    -10.6

MARGINS, in dB above the target
Neighborhood      Down °  Target dBu  Unfilled  566 MHz  569 MHz  572 MHz  Covered
Long Road     2.02..4.01         100     -0.06    -0.60    -0.63    -0.66  NO

STRETCHES, at their weakest
Neighborhood  Distance m  Height m  Short %
Long Road           4004        10        1

LOSS AT THE HORIZON, 0.41° down, in dB
566 MHz  569 MHz  572 MHz
   0.24     0.24     0.24

VERTICAL PATTERN, in dB from a perfect feed's peak
Down °  Unfilled  566 MHz  569 MHz  572 MHz
 -3.00      -3.1     -3.5     -3.4     -3.3  ##################
 -2.00      -1.6     -1.9     -1.8     -1.7  ###################
 -1.00      -0.6     -0.9     -0.8     -0.8  ###################
  0.00      -0.0     -0.3     -0.3     -0.3  ####################  < horizon
  1.00      -0.2     -0.4     -0.5     -0.5  ####################
  2.00      -0.8     -1.0     -1.1     -1.1  ###################   < Long Road
  3.00      -1.9     -2.0     -2.1     -2.2  ###################   < Long Road
  4.00      -3.6     -3.7     -3.8     -4.0  ##################    < Long Road
  5.00      -6.2     -6.1     -6.4     -6.7  #################
  6.00     -10.3     -9.8    -10.4    -10.9  ###############
  7.00     -18.6    -16.9    -18.1    -19.6  ###########

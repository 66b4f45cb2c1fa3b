The best design found FALLS SHORT.
Neighborhoods covered: 0 of 1
Loss at the horizon: 0.29 dB, within the limit of 0.3 dB

DIVIDERS
Divider  Kind   Fed by       Outputs' shares
D1       55/45  transmitter  55:45

CABLES, from the top panel down
Panel  Fed by       Length m  Steps  Power %  Phase °
    1  D1 output 2      4.35     87     42.0      0.0
    2  D1 output 1      2.05     41     53.2    -14.2

MARGINS, in dB above the target
Neighborhood      Down °  Target dBu  Unfilled  566 MHz  569 MHz  572 MHz  Covered
Old Town      6.00..9.93          98      <-40    -9.53    -9.91   -10.32  NO

STRETCHES, at their weakest
Neighborhood  Distance m  Height m  Short %
Old Town            1629        10       69

LOSS AT THE HORIZON, 0.41° down, in dB
566 MHz  569 MHz  572 MHz
   0.29     0.24     0.25

VERTICAL PATTERN, in dB from a perfect feed's peak
Down °  Unfilled  566 MHz  569 MHz  572 MHz
 -3.00      -3.2     -4.4     -3.7     -3.1  ##################
 -2.00      -1.6     -2.5     -2.0     -1.6  ###################
 -1.00      -0.6     -1.2     -0.9     -0.7  ###################
  0.00      -0.0     -0.4     -0.3     -0.2  ####################  < horizon
  1.00      -0.2     -0.4     -0.4     -0.5  ####################
  2.00      -0.9     -0.8     -1.0     -1.3  ###################
  3.00      -2.0     -1.6     -2.0     -2.5  ###################
  4.00      -3.7     -3.0     -3.6     -4.4  ##################
  5.00      -6.2     -5.0     -6.0     -7.2  #################
  6.00     -10.3     -8.0     -9.7    -11.8  ###############       < Old Town
  7.00     -18.7    -13.1    -16.5    -21.6  ############          < Old Town
  8.00     -23.2    -24.4    -24.0    -18.1  ########              < Old Town
  9.00     -12.3    -16.7    -13.3    -10.9  #############         < Old Town
 10.00      -8.0    -10.4     -8.7     -7.3  ###############       < Old Town
 11.00      -5.7     -7.4     -6.3     -5.4  #################
 12.00      -4.4     -5.6     -4.9     -4.3  #################
 13.00      -3.8     -4.6     -4.1     -3.8  ##################

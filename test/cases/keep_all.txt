The best design found FALLS SHORT.
Neighborhoods covered: 0 of 1
Loss at the horizon: 0.74 dB, within the limit of 1 dB

DIVIDERS
Divider  Kind   Fed by       Outputs' shares
D1       80/20  transmitter  80:20

CABLES, from the top panel down
Panel  Fed by       Length m  Steps  Power %  Phase °  Cable
    1  D1 output 2      3.45     69     18.9      0.0  keep
    2  D1 output 1      3.45     69     75.7      0.0  keep

MARGINS, in dB above the target
Neighborhood  Down °  Target dBu  Unfilled  566 MHz  569 MHz  572 MHz  Covered
Old Town        7.65         106    -44.10    -3.24    -3.19    -3.14  NO

LOSS AT THE HORIZON, 0.41° down, in dB
566 MHz  569 MHz  572 MHz
   0.74     0.74     0.74

VERTICAL PATTERN, in dB from a perfect feed's peak
Down °  Unfilled  566 MHz  569 MHz  572 MHz
 -3.00      -3.2     -2.9     -2.9     -3.0  ##################
 -2.00      -1.6     -1.8     -1.8     -1.8  ###################
 -1.00      -0.6     -1.0     -1.1     -1.1  ###################
  0.00      -0.0     -0.7     -0.7     -0.7  ###################  < horizon
  1.00      -0.2     -1.0     -1.1     -1.1  ###################
  2.00      -0.9     -1.8     -1.8     -1.8  ###################
  3.00      -2.0     -2.9     -2.9     -3.0  ##################
  4.00      -3.7     -4.6     -4.6     -4.6  #################
  5.00      -6.2     -6.7     -6.8     -6.9  ################
  6.00     -10.3     -9.3     -9.4     -9.5  ###############
  7.00     -18.7    -11.4    -11.4    -11.4  ##############
  8.00     -23.2    -10.8    -10.8    -10.7  ##############       < Old Town
  9.00     -12.3     -8.7     -8.6     -8.4  ###############
 10.00      -8.0     -6.6     -6.5     -6.4  ################
 11.00      -5.7     -5.3     -5.2     -5.2  #################

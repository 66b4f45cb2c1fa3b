The best design found meets every target.
Neighborhoods covered: 1 of 1
Loss at the horizon: 0.92 dB, within the limit of 1.5 dB

DIVIDERS
Divider  Kind   Fed by       Outputs' shares
D1       55/45  transmitter  55:45

CABLES, from the top panel down
Panel  Fed by       Length m  Steps  Power %  Phase °  Cable
    1  D1 output 1      8.95    179     47.6      0.0  cut
    2  D1 output 2      9.00    180     38.9    -38.8  keep

MARGINS, in dB above the target
Neighborhood  Down °  Target dBu  Unfilled  566 MHz  569 MHz  572 MHz  Covered
Old Town        7.65          98    -36.10    +2.11    +1.88    +1.64  yes

LOSS AT THE HORIZON, 0.41° down, in dB
566 MHz  569 MHz  572 MHz
   0.91     0.91     0.92

VERTICAL PATTERN, in dB from a perfect feed's peak
Down °  Unfilled  566 MHz  569 MHz  572 MHz
 -3.00      -3.2     -6.3     -6.4     -6.5  #################
 -2.00      -1.6     -3.9     -3.9     -3.9  ##################
 -1.00      -0.6     -2.2     -2.2     -2.2  ###################
  0.00      -0.0     -1.1     -1.1     -1.2  ###################  < horizon
  1.00      -0.2     -0.9     -0.9     -0.9  ###################
  2.00      -0.9     -1.0     -1.0     -1.0  ###################
  3.00      -2.0     -1.6     -1.6     -1.6  ###################
  4.00      -3.7     -2.6     -2.6     -2.6  ##################
  5.00      -6.2     -4.2     -4.2     -4.3  ##################
  6.00     -10.3     -6.6     -6.6     -6.7  ################
  7.00     -18.7    -10.2    -10.3    -10.5  ###############
  8.00     -23.2    -16.9    -17.3    -17.6  ###########          < Old Town
  9.00     -12.3    -26.1    -25.3    -24.6  #######
 10.00      -8.0    -14.3    -14.0    -13.7  #############
 11.00      -5.7     -9.7     -9.5     -9.3  ###############

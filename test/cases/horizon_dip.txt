The best design found FALLS SHORT.
Neighborhoods covered: 1 of 1
Loss at the horizon: 5.62 dB at 570.4 MHz, OVER the limit of 1.5 dB

DIVIDERS
Divider  Kind   Fed by       Outputs' shares
D1       3-way  transmitter  6:3:1

CABLES, from the top panel down
Panel  Fed by       Length m  Steps  Power %  Phase °  Cable
    1  D1 output 3     93.00   1860      9.0      0.0  keep
    2  D1 output 1      5.80    116     59.6     26.1  keep
    3  D1 output 2     12.35    247     29.6    -19.6  keep

MARGINS, in dB above the target
Neighborhood  Down °  Target dBu  Unfilled  566 MHz  569 MHz  572 MHz  Covered
Old Town        6.31          98     +1.95    +2.48    +5.73    +7.79  yes

LOSS AT THE HORIZON, 0.41° down, in dB
566 MHz  569 MHz  572 MHz
   0.89     1.04     1.67

VERTICAL PATTERN, in dB from a perfect feed's peak
Down °  Unfilled  566 MHz  569 MHz  572 MHz
 -2.50      -6.0     -3.8     -6.0     -9.0  #################
 -2.00      -3.9     -2.7     -4.5     -6.9  ##################
 -1.50      -2.4     -1.9     -3.2     -5.2  ##################
 -1.00      -1.3     -1.3     -2.3     -3.9  ###################
 -0.50      -0.5     -0.9     -1.6     -2.8  ###################
  0.00      -0.1     -0.8     -1.2     -2.0  ###################
  0.50      -0.1     -1.0     -1.1     -1.7  ###################  < horizon
  1.00      -0.4     -1.4     -1.2     -1.5  ###################
  1.50      -0.9     -2.0     -1.6     -1.6  ###################
  2.00      -1.8     -2.9     -2.1     -1.9  ###################
  2.50      -3.0     -3.9     -2.9     -2.4  ##################
  3.00      -4.7     -5.1     -3.8     -3.0  ##################
  3.50      -7.0     -6.5     -4.9     -3.8  #################
  4.00     -10.2     -8.1     -6.1     -4.7  #################
  4.50     -15.1     -9.7     -7.3     -5.7  ################
  5.00     -26.2    -11.2     -8.4     -6.7  ################
  5.50     -24.1    -12.3     -9.4     -7.5  ###############
  6.00     -16.2    -13.3    -10.1     -8.1  ###############
  6.50     -13.0    -14.1    -10.7     -8.5  ##############       < Old Town
  7.00     -11.4    -15.2    -11.2     -8.8  ##############
  7.50     -10.9    -16.8    -11.9     -9.2  ##############
  8.00     -11.2    -19.1    -13.0     -9.7  #############
  8.50     -12.4    -21.6    -14.4    -10.4  #############
  9.00     -14.8    -20.6    -16.3    -11.5  ############
  9.50     -19.7    -16.7    -17.6    -13.0  ###########

The best design found meets every target.
Neighborhoods covered: 1 of 1
Loss at the horizon: 0.83 dB, within the limit of 1 dB

DIVIDERS
Divider  Kind   Fed by       Outputs' shares
D1       70/30  transmitter  70:30
D2       55/45  D1 output 1  55:45

CABLES, from the top panel down
Panel  Fed by       Length m  Steps  Power %  Phase °  Cable
    1  D1 output 2      5.50    110     27.5      0.0  keep
    2  D2 output 1      3.70     74     36.3    -42.4  keep
    3  D2 output 2      4.65     93     29.2    -60.0  keep

MARGINS, in dB above the target
Neighborhood  Down °  Target dBu  Unfilled  566 MHz  569 MHz  572 MHz  Covered
Old Town        7.65          98     +6.89    +4.66    +4.36    +4.26  yes

LOSS AT THE HORIZON, 0.41° down, in dB
566 MHz  569 MHz  572 MHz
   0.83     0.71     0.62

VERTICAL PATTERN, in dB from a perfect feed's peak
Down °  Unfilled  566 MHz  569 MHz  572 MHz
 -2.50      -6.0    -10.6    -10.2     -9.9  ###############
 -2.00      -3.9     -7.5     -7.2     -6.9  ################
 -1.50      -2.4     -5.3     -5.0     -4.7  #################
 -1.00      -1.3     -3.5     -3.3     -3.1  ##################
 -0.50      -0.5     -2.2     -2.1     -1.9  ###################
  0.00      -0.1     -1.3     -1.2     -1.0  ###################
  0.50      -0.1     -0.8     -0.7     -0.6  ###################  < horizon
  1.00      -0.4     -0.6     -0.6     -0.5  ###################
  1.50      -0.9     -0.7     -0.7     -0.7  ###################
  2.00      -1.8     -1.1     -1.1     -1.1  ###################
  2.50      -3.0     -1.7     -1.7     -1.8  ###################
  3.00      -4.7     -2.6     -2.7     -2.9  ##################
  3.50      -7.0     -3.9     -4.0     -4.3  ##################
  4.00     -10.2     -5.5     -5.8     -6.2  #################
  4.50     -15.1     -7.8     -8.2     -8.7  ################
  5.00     -26.2    -10.8    -11.5    -12.3  ##############
  5.50     -24.1    -15.1    -16.5    -18.1  ############
  6.00     -16.2    -20.2    -23.7    -29.9  ########
  6.50     -13.0    -19.7    -21.1    -21.5  #########
  7.00     -11.4    -15.9    -16.3    -16.3  ############
  7.50     -10.9    -13.5    -13.8    -13.9  #############        < Old Town
  8.00     -11.2    -12.2    -12.6    -12.9  #############
  8.50     -12.4    -11.9    -12.4    -12.9  ##############
  9.00     -14.8    -12.3    -13.1    -13.8  #############
  9.50     -19.7    -13.5    -14.7    -16.0  ############
 10.00     -40.5    -15.8    -17.8    -20.3  ###########
 10.50     -20.6    -19.2    -22.7    -28.1  ########

The best design found FALLS SHORT.
Neighborhoods covered: 0 of 1
Loss at the horizon: 1.37 dB, within the limit of 1.5 dB

DIVIDERS
Divider  Kind   Fed by       Outputs' shares
D1       52/48  transmitter  52:48

CABLES, from the top panel down
Panel  Fed by       Length m  Steps  Power %  Phase °  Cable
    1  D1 output 2     19.50    390     42.1      0.0  keep
    2  D1 output 1     10.10    202     48.6     11.1  keep

MARGINS, in dB above the target
Neighborhood        Down °  Target dBu  Unfilled  54 MHz  57 MHz  60 MHz  Covered
Tower Road    28.93..30.26          82    -11.22  +14.21   +7.10  +19.00  NO

DIPS INSIDE THE CHANNEL
Neighborhood   MHz  Margin
Tower Road    56.1   -1.16

STRETCHES, at their weakest
Neighborhood  Distance m  Height m  Short %
Tower Road           360        10        4

LOSS AT THE HORIZON, 0.41° down, in dB
54 MHz  57 MHz  60 MHz
  0.64    0.49    1.37

VERTICAL PATTERN, in dB from a perfect feed's peak
Down °  Unfilled  54 MHz  57 MHz  60 MHz
 -3.00      -0.7    -1.6    -1.0    -1.2  ###################
 -2.00      -0.4    -1.3    -0.8    -1.2  ###################
 -1.00      -0.2    -1.0    -0.6    -1.2  ###################
  0.00      -0.0    -0.7    -0.5    -1.3  ####################  < horizon
  1.00      -0.2    -0.7    -0.7    -1.7  ###################
  2.00      -0.4    -0.8    -1.0    -2.1  ###################
  3.00      -0.6    -1.0    -1.2    -2.6  ###################
  4.00      -0.9    -1.1    -1.6    -3.2  ###################
  5.00      -1.1    -1.3    -1.9    -3.8  ###################
  6.00      -1.5    -1.5    -2.3    -4.4  ###################
  7.00      -1.8    -1.7    -2.7    -5.2  ##################
  8.00      -2.2    -2.0    -3.2    -5.9  ##################
  9.00      -2.6    -2.3    -3.7    -6.8  ##################
 10.00      -3.1    -2.6    -4.2    -7.8  ##################
 11.00      -3.8    -3.1    -5.0    -9.0  #################
 12.00      -4.5    -3.7    -5.8   -10.3  #################
 13.00      -5.3    -4.3    -6.7   -11.9  ################
 14.00      -6.1    -5.0    -7.6   -13.6  ################
 15.00      -7.0    -5.7    -8.6   -15.6  ###############
 16.00      -8.0    -6.4    -9.8   -18.0  ###############
 17.00      -9.1    -7.2   -11.0   -20.9  ##############
 18.00     -10.2    -8.1   -12.3   -24.8  ##############
 19.00     -11.5    -9.1   -13.8   -30.4  #############
 20.00     -12.9   -10.1   -15.4   -36.0  ############
 21.00     -14.4   -11.2   -17.3   -31.3  ###########
 22.00     -16.1   -12.4   -19.4   -27.2  ##########
 23.00     -18.0   -13.8   -21.8   -24.8  #########
 24.00     -20.1   -15.2   -24.6   -23.3  #######
 25.00     -22.6   -16.8   -28.2   -22.5  ######
 26.00     -25.6   -18.6   -32.8   -22.1  ###
 27.00     -29.2   -20.7   -39.3   -22.1
 28.00     -33.9   -23.0   -43.3   -22.5
 29.00     -40.8   -25.8   -39.6   -23.4                        < Tower Road
 30.00     -57.8   -29.1   -37.7   -24.8  #                     < Tower Road
 31.00     -47.2   -30.5   -34.9   -24.2  ##
 32.00     -40.2   -32.2   -32.8   -23.7  ###
 33.00     -36.5   -34.1   -31.2   -23.2  ####

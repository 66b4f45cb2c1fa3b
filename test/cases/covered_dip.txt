The best design found meets every target.
Neighborhoods covered: 2 of 2
Loss at the horizon: 1.01 dB, within the limit of 1.5 dB

DIVIDERS
Divider  Kind   Fed by       Outputs' shares
D1       52/48  transmitter  52:48

CABLES, from the top panel down
Panel  Fed by       Length m  Steps  Power %  Phase °  Cable
    1  D1 output 2     13.85    277     43.8      0.0  keep
    2  D1 output 1      9.60    192     48.8    -29.4  keep

MARGINS, in dB above the target
Neighborhood  Down °  Target dBu  Unfilled  54 MHz  57 MHz  60 MHz  Covered
Tower Road     32.47          76     -2.83  +22.24  +13.48  +12.51  yes
Mill Quarter    4.01          76    +31.48  +31.16  +31.33  +31.26  yes

DIPS INSIDE THE CHANNEL
Neighborhood   MHz  Margin
Tower Road    58.6   +1.92

LOSS AT THE HORIZON, 0.41° down, in dB
54 MHz  57 MHz  60 MHz
  1.01    0.59    0.37

VERTICAL PATTERN, in dB from a perfect feed's peak
Down °  Unfilled  54 MHz  57 MHz  60 MHz
 -3.00      -0.7    -2.3    -1.6    -1.2  ###################
 -2.00      -0.4    -1.9    -1.3    -0.9  ###################
 -1.00      -0.2    -1.5    -0.9    -0.6  ###################
  0.00      -0.0    -1.1    -0.6    -0.4  ###################  < horizon
  1.00      -0.2    -1.1    -0.7    -0.5  ###################
  2.00      -0.4    -1.1    -0.8    -0.7  ###################
  3.00      -0.6    -1.1    -0.9    -0.9  ###################
  4.00      -0.9    -1.2    -1.0    -1.1  ###################  < Mill Quarter
  5.00      -1.1    -1.3    -1.2    -1.4  ###################
  6.00      -1.5    -1.4    -1.4    -1.7  ###################
  7.00      -1.8    -1.6    -1.7    -2.0  ###################
  8.00      -2.2    -1.8    -1.9    -2.3  ###################
  9.00      -2.6    -2.0    -2.2    -2.7  ###################
 10.00      -3.1    -2.2    -2.5    -3.2  ##################
 11.00      -3.8    -2.7    -3.1    -3.8  ##################
 12.00      -4.5    -3.1    -3.7    -4.5  ##################
 13.00      -5.3    -3.7    -4.3    -5.3  ##################
 14.00      -6.1    -4.2    -5.0    -6.1  #################
 15.00      -7.0    -4.9    -5.7    -7.0  #################
 16.00      -8.0    -5.5    -6.5    -8.0  #################
 17.00      -9.1    -6.2    -7.4    -9.0  ################
 18.00     -10.2    -7.0    -8.3   -10.2  ################
 19.00     -11.5    -7.9    -9.3   -11.4  ###############
 20.00     -12.9    -8.8   -10.4   -12.8  ###############
 21.00     -14.4    -9.7   -11.5   -14.3  ##############
 22.00     -16.1   -10.8   -12.8   -16.0  #############
 23.00     -18.0   -12.0   -14.3   -17.9  #############
 24.00     -20.1   -13.3   -15.8   -20.1  ############
 25.00     -22.6   -14.7   -17.6   -22.5  ###########
 26.00     -25.6   -16.3   -19.5   -25.5  ##########
 27.00     -29.2   -18.1   -21.7   -29.0  #########
 28.00     -33.9   -20.1   -24.3   -33.6  ########
 29.00     -40.8   -22.5   -27.3   -40.2  ######
 30.00     -57.8   -25.5   -31.0   -49.6  ####
 31.00     -47.2   -26.4   -32.9   -45.1  ###
 32.00     -40.2   -27.4   -35.3   -39.5  ##                   < Tower Road
 33.00     -36.5   -28.5   -38.5   -36.1
 34.00     -34.0   -29.7   -43.2   -33.7
 35.00     -32.1   -31.1   -49.9   -31.9

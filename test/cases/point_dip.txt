The best design found FALLS SHORT.
Neighborhoods covered: 1 of 2
Loss at the horizon: 1.34 dB, within the limit of 1.5 dB

DIVIDERS
Divider  Kind   Fed by       Outputs' shares
D1       52/48  transmitter  52:48

CABLES, from the top panel down
Panel  Fed by       Length m  Steps  Power %  Phase °  Cable
    1  D1 output 2     16.35    327     43.0      0.0  keep
    2  D1 output 1     11.35    227     48.2     28.9  keep

MARGINS, in dB above the target
Neighborhood  Down °  Target dBu  Unfilled  54 MHz  57 MHz  60 MHz  Covered
Tower Road     28.30          90     -3.99   +0.98   +5.74  +12.39  NO
Mill Quarter    4.01          90    +17.48  +16.92  +16.26  +15.20  yes

DIPS INSIDE THE CHANNEL
Neighborhood   MHz  Margin
Tower Road    54.9   -1.33

LOSS AT THE HORIZON, 0.41° down, in dB
54 MHz  57 MHz  60 MHz
  0.45    0.74    1.34

VERTICAL PATTERN, in dB from a perfect feed's peak
Down °  Unfilled  54 MHz  57 MHz  60 MHz
 -3.00      -0.7    -0.9    -0.9    -1.2  ###################
 -2.00      -0.4    -0.7    -0.8    -1.2  ###################
 -1.00      -0.2    -0.6    -0.7    -1.2  ###################
  0.00      -0.0    -0.4    -0.7    -1.2  ###################  < horizon
  1.00      -0.2    -0.6    -1.0    -1.7  ###################
  2.00      -0.4    -0.9    -1.3    -2.1  ###################
  3.00      -0.6    -1.1    -1.7    -2.6  ###################
  4.00      -0.9    -1.4    -2.1    -3.2  ###################  < Mill Quarter
  5.00      -1.1    -1.8    -2.5    -3.8  ##################
  6.00      -1.5    -2.1    -3.0    -4.4  ##################
  7.00      -1.8    -2.5    -3.5    -5.1  ##################
  8.00      -2.2    -2.9    -4.1    -5.9  ##################
  9.00      -2.6    -3.4    -4.7    -6.8  #################
 10.00      -3.1    -3.9    -5.4    -7.7  #################
 11.00      -3.8    -4.6    -6.3    -8.9  #################
 12.00      -4.5    -5.3    -7.2   -10.3  ################
 13.00      -5.3    -6.1    -8.3   -11.8  ################
 14.00      -6.1    -7.0    -9.4   -13.5  ###############
 15.00      -7.0    -7.9   -10.7   -15.5  ##############
 16.00      -8.0    -8.9   -12.1   -17.9  ##############
 17.00      -9.1   -10.0   -13.6   -20.8  #############
 18.00     -10.2   -11.2   -15.4   -24.8  ############
 19.00     -11.5   -12.5   -17.3   -30.6  ###########
 20.00     -12.9   -13.9   -19.6   -38.0  ##########
 21.00     -14.4   -15.5   -22.4   -32.0  #########
 22.00     -16.1   -17.2   -25.8   -27.5  #######
 23.00     -18.0   -19.1   -30.5   -25.0  ####
 24.00     -20.1   -21.3   -37.7   -23.4  #
 25.00     -22.6   -23.9   -40.4   -22.6
 26.00     -25.6   -26.9   -34.7   -22.2  ##
 27.00     -29.2   -30.6   -31.7   -22.2  ####
 28.00     -33.9   -35.5   -30.3   -22.6  #####                < Tower Road
 29.00     -40.8   -42.4   -29.9   -23.4  #####
 30.00     -57.8   -49.7   -30.4   -24.8  #####
 31.00     -47.2   -44.1   -29.2   -24.2  #####

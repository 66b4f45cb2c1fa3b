The best design found meets every target.
Neighborhoods covered: 2 of 2
Loss at the horizon: 0.57 dB, within the limit of 1 dB

DIVIDERS
Divider  Kind   Fed by       Outputs' shares
D1       3-way  transmitter  5:3:2

CABLES, from the top panel down
Panel  Fed by       Length m  Steps  Power %  Phase °  Cable
    1  D1 output 3      3.80     76     18.6      0.0  cut
    2  D1 output 1      3.35     67     46.8    -10.6  keep
    3  D1 output 2      3.85     77     27.9    -38.8  cut

MARGINS, in dB above the target
Neighborhood  Down °  Target dBu  Unfilled  566 MHz  569 MHz  572 MHz  Covered
Mill Quarter    5.22          98    -31.87    +0.49    +0.50    +0.53  yes
Riverside      11.31          98     +8.02    +7.24    +7.56    +7.87  yes

LOSS AT THE HORIZON, 0.41° down, in dB
566 MHz  569 MHz  572 MHz
   0.54     0.55     0.57

VERTICAL PATTERN, in dB from a perfect feed's peak
Down °  Unfilled  566 MHz  569 MHz  572 MHz
 -2.50      -6.0     -6.9     -7.0     -7.1  ################
 -2.00      -3.9     -4.9     -5.0     -5.1  #################
 -1.50      -2.4     -3.4     -3.4     -3.5  ##################
 -1.00      -1.3     -2.2     -2.3     -2.3  ###################
 -0.50      -0.5     -1.4     -1.4     -1.4  ###################
  0.00      -0.1     -0.8     -0.8     -0.8  ###################
  0.50      -0.1     -0.6     -0.6     -0.6  ###################  < horizon
  1.00      -0.4     -0.7     -0.7     -0.7  ###################
  1.50      -0.9     -1.0     -1.0     -1.0  ###################
  2.00      -1.8     -1.5     -1.5     -1.5  ###################
  2.50      -3.0     -2.3     -2.4     -2.4  ###################
  3.00      -4.7     -3.4     -3.5     -3.5  ##################
  3.50      -7.0     -4.9     -4.9     -5.0  #################
  4.00     -10.2     -6.8     -6.8     -6.9  ################
  4.50     -15.1     -9.2     -9.2     -9.3  ###############
  5.00     -26.2    -12.3    -12.3    -12.4  ##############       < Mill Quarter
  5.50     -24.1    -16.5    -16.4    -16.2  ############
  6.00     -16.2    -21.3    -20.4    -19.6  ##########
  6.50     -13.0    -21.7    -20.5    -19.4  #########
  7.00     -11.4    -19.0    -18.3    -17.6  ###########
  7.50     -10.9    -17.3    -16.9    -16.4  ###########
  8.00     -11.2    -16.9    -16.6    -16.3  ###########
  8.50     -12.4    -17.8    -17.6    -17.4  ###########
  9.00     -14.8    -20.3    -20.2    -20.1  ##########
  9.50     -19.7    -26.8    -26.7    -26.2  ######
 10.00     -40.5    -33.5    -30.4    -27.9  #####
 10.50     -20.6    -20.3    -19.6    -19.0  ##########
 11.00     -14.0    -14.9    -14.6    -14.2  ############
 11.50     -10.4    -11.6    -11.3    -11.0  ##############       < Riverside
 12.00      -8.0     -9.3     -9.0     -8.8  ###############
 12.50      -6.3     -7.6     -7.4     -7.2  ################
 13.00      -5.1     -6.3     -6.2     -6.0  #################
 13.50      -4.4     -5.4     -5.3     -5.2  #################
 14.00      -3.9     -4.8     -4.8     -4.7  #################
 14.50      -3.8     -4.5     -4.5     -4.4  ##################

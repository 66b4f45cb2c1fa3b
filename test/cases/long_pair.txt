The best design found meets every target.
Neighborhoods covered: 1 of 1
Loss at the horizon: 1.31 dB, within the limit of 2 dB

DIVIDERS
Divider  Kind   Fed by       Outputs' shares
D1       3-way  transmitter  6:3:1

CABLES, from the top panel down
Panel  Fed by       Length m  Steps  Power %  Phase °  Cable
    1  D1 output 3      93.0    930      8.4      0.0  keep
    2  D1 output 1      93.5    935     50.5    -28.2  keep
    3  D1 output 2      93.5    935     25.3    -28.2  cut

MARGINS, in dB above the target
Neighborhood  Down °  Target dBu  Unfilled  566 MHz  569 MHz  572 MHz  Covered
Old Town        5.01          98    -13.57    +0.57    +0.58    +0.60  yes

LOSS AT THE HORIZON, 0.41° down, in dB
566 MHz  569 MHz  572 MHz
   1.29     1.30     1.31

VERTICAL PATTERN, in dB from a perfect feed's peak
Down °  Unfilled  566 MHz  569 MHz  572 MHz
 -2.50      -6.0     -5.5     -5.6     -5.8  #################
 -2.00      -3.9     -4.2     -4.3     -4.4  ##################
 -1.50      -2.4     -3.2     -3.2     -3.3  ##################
 -1.00      -1.3     -2.3     -2.4     -2.5  ###################
 -0.50      -0.5     -1.7     -1.8     -1.8  ###################
  0.00      -0.1     -1.4     -1.4     -1.4  ###################
  0.50      -0.1     -1.4     -1.4     -1.4  ###################  < horizon
  1.00      -0.4     -1.6     -1.6     -1.6  ###################
  1.50      -0.9     -2.0     -2.0     -2.0  ###################
  2.00      -1.8     -2.6     -2.6     -2.6  ##################
  2.50      -3.0     -3.5     -3.5     -3.5  ##################
  3.00      -4.7     -4.7     -4.7     -4.6  #################
  3.50      -7.0     -6.2     -6.1     -6.1  #################
  4.00     -10.2     -8.0     -8.0     -8.0  ################
  4.50     -15.1    -10.4    -10.4    -10.3  ###############
  5.00     -26.2    -13.5    -13.5    -13.4  #############        < Old Town
  5.50     -24.1    -17.7    -17.7    -17.7  ###########
  6.00     -16.2    -24.1    -24.0    -23.9  ########
  6.50     -13.0    -31.5    -29.9    -28.5  #####
  7.00     -11.4    -25.4    -24.5    -23.7  ########
  7.50     -10.9    -21.7    -21.1    -20.6  #########
  8.00     -11.2    -19.9    -19.4    -18.9  ##########

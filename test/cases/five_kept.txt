The best design found meets every target.
Neighborhoods covered: 1 of 1
Loss at the horizon: 1.81 dB, within the limit of 2 dB

DIVIDERS
Divider  Kind   Fed by       Outputs' shares
D1       4-way  transmitter  22:10:30:18
D2       2-way  D1 output 2  4:3

CABLES, from the top panel down
Panel  Fed by       Length m  Steps  Power %  Phase °  Cable
    1  D2 output 1      2.49    249      6.7      0.0  keep
    2  D2 output 2      3.92    392      5.0    -30.3  keep
    3  D1 output 1      2.73    273     26.4     41.0  keep
    4  D1 output 4      3.19    319     21.5     43.9  keep
    5  D1 output 3      2.29    229     36.1     22.7  keep

MARGINS, in dB above the target
Neighborhood  Down °  Target dBu  Unfilled  566 MHz  569 MHz  572 MHz  Covered
Mill Quarter    4.01          98     +6.83    +4.86    +4.68    +4.52  yes

LOSS AT THE HORIZON, 0.41° down, in dB
566 MHz  569 MHz  572 MHz
   1.64     1.72     1.81

VERTICAL PATTERN, in dB from a perfect feed's peak
Down °  Unfilled  566 MHz  569 MHz  572 MHz
 -2.50      -4.5     -3.3     -3.2     -3.2  ##################
 -2.00      -3.1     -2.5     -2.5     -2.4  ###################
 -1.50      -2.0     -1.9     -1.9     -1.9  ###################
 -1.00      -1.1     -1.5     -1.6     -1.6  ###################
 -0.50      -0.5     -1.4     -1.4     -1.4  ###################
  0.00      -0.1     -1.4     -1.4     -1.5  ###################
  0.50      -0.1     -1.8     -1.9     -2.0  ###################  < horizon
  1.00      -0.4     -2.5     -2.6     -2.7  ##################
  1.50      -0.9     -3.3     -3.5     -3.6  ##################
  2.00      -1.6     -4.4     -4.6     -4.7  #################
  2.50      -2.6     -5.6     -5.8     -6.0  #################
  3.00      -3.8     -6.9     -7.2     -7.4  ################
  3.50      -5.4     -8.3     -8.6     -8.8  ###############
  4.00      -7.4     -9.5     -9.7     -9.8  ###############      < Mill Quarter
  4.50     -10.0    -10.3    -10.3    -10.4  ###############
  5.00     -13.5    -10.5    -10.5    -10.4  ###############
  5.50     -18.9    -10.4    -10.3    -10.2  ###############
  6.00     -31.3    -10.1    -10.0     -9.9  ###############
  6.50     -26.7     -9.9     -9.8     -9.8  ###############
  7.00     -19.6    -10.0     -9.9     -9.9  ###############

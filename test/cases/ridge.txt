The best design found meets every target.
Neighborhoods covered: 5 of 5
Loss at the horizon: 0.53 dB, within the limit of 1.5 dB

DIVIDERS
Divider  Kind        Fed by       Outputs' shares
D1       even 4-way  transmitter  1:1:1:1
D2       70/30       D1 output 3  70:30
D3       even 2-way  D1 output 1  1:1
D4       70/30       D1 output 2  70:30
D5       even 2-way  D1 output 4  1:1

CABLES, from the top panel down
Panel  Fed by       Length m  Steps  Power %  Phase °
    1  D2 output 2      5.63    563      7.0      0.0
    2  D5 output 2      5.15    515     11.7     12.7
    3  D4 output 2      5.17    517      7.0     -2.8
    4  D3 output 2      4.22    422     11.8     14.8
    5  D2 output 1      3.79    379     16.6    -11.3
    6  D4 output 1      4.28    428     16.5    -31.8
    7  D3 output 1      4.28    428     11.8    -31.8
    8  D5 output 1      5.20    520     11.7    -26.1

MARGINS, in dB above the target
Neighborhood   Down °  Target dBu  Unfilled  566 MHz  569 MHz  572 MHz  Covered
Mill Quarter     4.01          98    -26.71    +0.18    +0.04    +0.27  yes
Old Town         7.65          98    -26.44    +0.04    +0.20    +0.26  yes
Riverside       11.31          98    -28.99    +0.91    +1.59    +2.29  yes
Tower Road      15.02          98    -27.40    +1.31    +1.69    +2.13  yes
North Heights    1.33         102     +3.97    +3.83    +3.75    +3.65  yes

LOSS AT THE HORIZON, 0.41° down, in dB
566 MHz  569 MHz  572 MHz
   0.53     0.52     0.53

VERTICAL PATTERN, in dB from a perfect feed's peak
Down °  Unfilled  566 MHz  569 MHz  572 MHz
 -2.50     -13.2    -15.4    -15.1    -14.7  ############
 -2.00      -7.9     -9.3     -9.1     -8.8  ###############
 -1.50      -4.6     -5.7     -5.5     -5.4  #################
 -1.00      -2.4     -3.3     -3.2     -3.1  ##################
 -0.50      -1.0     -1.7     -1.7     -1.6  ###################
  0.00      -0.2     -0.8     -0.8     -0.8  ###################
  0.50      -0.1     -0.5     -0.5     -0.6  ###################  < horizon
  1.00      -0.5     -0.8     -0.8     -0.9  ###################
  1.50      -1.5     -1.5     -1.6     -1.7  ###################  < North Heights
  2.00      -3.1     -2.8     -3.0     -3.1  ##################
  2.50      -5.6     -4.7     -4.9     -5.2  #################
  3.00      -9.5     -7.4     -7.7     -8.0  ################
  3.50     -16.1    -11.0    -11.5    -11.9  ##############
  4.00     -51.8    -16.2    -16.4    -16.3  ############         < Mill Quarter
  4.50     -18.8    -22.0    -20.1    -18.3  ##########
  5.00     -14.5    -21.4    -18.9    -17.0  ##########
  5.50     -13.4    -19.4    -17.7    -16.4  ###########
  6.00     -14.0    -19.4    -18.1    -17.0  ###########
  6.50     -16.3    -20.9    -19.7    -18.8  ##########
  7.00     -21.2    -22.9    -22.0    -21.3  #########
  7.50     -35.6    -22.5    -22.1    -21.9  #########            < Old Town
  8.00     -26.5    -20.0    -20.0    -20.0  ##########
  8.50     -20.4    -18.0    -18.1    -18.2  ###########
  9.00     -18.3    -17.1    -17.1    -17.3  ###########
  9.50     -18.2    -17.1    -17.2    -17.3  ###########
 10.00     -19.7    -17.9    -18.0    -18.1  ###########
 10.50     -23.4    -19.6    -19.6    -19.6  ##########
 11.00     -32.4    -22.0    -21.7    -21.3  #########
 11.50     -34.0    -24.5    -23.5    -22.7  ########             < Riverside
 12.00     -25.0    -26.1    -24.7    -23.5  #######
 12.50     -21.9    -26.9    -25.6    -24.5  #######
 13.00     -21.1    -28.3    -27.4    -26.6  ######
 13.50     -21.9    -31.7    -31.6    -31.3  ####
 14.00     -24.6    -38.0    -40.8    -43.7
 14.50     -30.5    -32.0    -31.8    -31.4  ####
 15.00     -51.1    -26.5    -26.1    -25.7  #######              < Tower Road
 15.50     -29.7    -23.6    -23.3    -23.0  ########
 16.00     -25.2    -22.2    -22.1    -21.9  #########
 16.50     -23.6    -22.0    -22.0    -22.0  #########
 17.00     -23.6    -23.0    -23.2    -23.4  ########
 17.50     -25.2    -25.3    -25.8    -26.2  #######
 18.00     -29.1    -30.0    -31.0    -31.6  ####

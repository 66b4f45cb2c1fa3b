The best design found meets every target.
Neighborhoods covered: 0 of 0
Loss at the horizon: 0.31 dB, within the limit of 1 dB

DIVIDERS
Divider  Kind   Fed by       Outputs' shares
D1       70/30  transmitter  70:30

CABLES, from the top panel down
Panel  Fed by       Length m  Steps  Power %  Phase °
    1  D1 output 2    2.6162    103     29.1      0.0
    2  D1 output 1    2.1590     85     68.2     -5.0

MARGINS, in dB above the target
Neighborhood  Down °  Target dBu  Unfilled  566 MHz  569 MHz  572 MHz  Covered

LOSS AT THE HORIZON, 0.41° down, in dB
566 MHz  569 MHz  572 MHz
   0.31     0.31     0.31

VERTICAL PATTERN, in dB from a perfect feed's peak
Down °  Unfilled  566 MHz  569 MHz  572 MHz
-90.00     -30.5    -30.8    -30.8    -30.8  ####
-89.00     -30.1    -30.4    -30.4    -30.4  #####
-88.00     -29.7    -30.0    -30.0    -30.0  #####
-87.00     -29.3    -29.6    -29.6    -29.6  #####
-86.00     -29.0    -29.2    -29.2    -29.2  #####
-85.00     -28.6    -28.9    -28.9    -28.9  #####
-84.00     -28.3    -28.6    -28.6    -28.6  #####
-83.00     -28.0    -28.2    -28.2    -28.2  ######
-82.00     -27.7    -27.9    -27.9    -27.9  ######
-81.00     -27.4    -27.6    -27.6    -27.6  ######
-80.00     -27.1    -27.3    -27.3    -27.3  ######
-79.00     -26.8    -27.1    -27.1    -27.1  ######
-78.00     -26.6    -26.8    -26.8    -26.8  ######
-77.00     -26.3    -26.6    -26.6    -26.6  ######
-76.00     -26.1    -26.3    -26.3    -26.3  #######
-75.00     -25.9    -26.1    -26.1    -26.1  #######
-74.00     -25.6    -25.9    -25.9    -25.9  #######
-73.00     -25.4    -25.7    -25.7    -25.7  #######
-72.00     -25.2    -25.5    -25.5    -25.5  #######
-71.00     -25.1    -25.3    -25.3    -25.3  #######
-70.00     -24.9    -25.1    -25.1    -25.1  #######
-69.00     -24.7    -24.9    -24.9    -24.9  #######
-68.00     -24.6    -24.8    -24.8    -24.8  #######
-67.00     -24.4    -24.6    -24.6    -24.6  #######
-66.00     -24.3    -24.5    -24.5    -24.5  #######
-65.00     -24.2    -24.4    -24.4    -24.4  ########
-64.00     -24.1    -24.3    -24.3    -24.3  ########
-63.00     -24.0    -24.2    -24.2    -24.2  ########
-62.00     -23.9    -24.1    -24.1    -24.1  ########
-61.00     -23.9    -24.0    -24.0    -24.0  ########
-60.00     -23.8    -23.9    -24.0    -24.0  ########
-59.00     -23.8    -23.9    -23.9    -23.9  ########
-58.00     -23.8    -23.9    -23.9    -23.9  ########
-57.00     -23.8    -23.8    -23.9    -23.9  ########
-56.00     -23.8    -23.8    -23.9    -23.9  ########
-55.00     -23.8    -23.9    -23.9    -23.9  ########
-54.00     -23.9    -23.9    -23.9    -23.9  ########
-53.00     -24.0    -23.9    -24.0    -24.0  ########
-52.00     -24.1    -24.0    -24.1    -24.1  ########
-51.00     -24.2    -24.1    -24.2    -24.2  ########
-50.00     -24.4    -24.2    -24.3    -24.3  ########
-49.00     -24.6    -24.4    -24.4    -24.5  ########
-48.00     -24.8    -24.6    -24.6    -24.6  #######
-47.00     -25.1    -24.8    -24.8    -24.9  #######
-46.00     -25.4    -25.0    -25.0    -25.1  #######
-45.00     -25.7    -25.3    -25.3    -25.4  #######
-44.00     -26.1    -25.6    -25.6    -25.7  #######
-43.00     -26.6    -25.9    -26.0    -26.0  #######
-42.00     -27.1    -26.3    -26.4    -26.4  #######
-41.00     -27.8    -26.7    -26.8    -26.9  ######
-40.00     -28.5    -27.2    -27.3    -27.4  ######
-39.00     -29.3    -27.7    -27.8    -27.9  ######
-38.00     -30.3    -28.3    -28.4    -28.6  ######
-37.00     -31.5    -29.0    -29.1    -29.2  #####
-36.00     -33.0    -29.6    -29.8    -29.9  #####
-35.00     -34.9    -30.4    -30.5    -30.6  #####
-34.00     -37.5    -31.1    -31.2    -31.3  ####
-33.00     -41.3    -31.7    -31.8    -31.9  ####
-32.00     -48.9    -32.2    -32.3    -32.3  ####
-31.00     -55.7    -32.4    -32.4    -32.4  ####
-30.00     -43.1    -32.2    -32.2    -32.1  ####
-29.00     -36.2    -29.9    -29.8    -29.7  #####
-28.00     -31.5    -27.7    -27.5    -27.4  ######
-27.00     -27.9    -25.5    -25.3    -25.2  #######
-26.00     -24.9    -23.5    -23.3    -23.1  ########
-25.00     -22.4    -21.5    -21.4    -21.2  #########
-24.00     -20.2    -19.7    -19.6    -19.4  ##########
-23.00     -18.3    -18.1    -17.9    -17.7  ###########
-22.00     -16.6    -16.5    -16.4    -16.2  ############
-21.00     -15.0    -15.1    -15.0    -14.8  ############
-20.00     -13.6    -13.8    -13.7    -13.5  #############
-19.00     -12.3    -12.6    -12.5    -12.3  ##############
-18.00     -11.1    -11.5    -11.3    -11.2  ##############
-17.00     -10.1    -10.4    -10.3    -10.2  ###############
-16.00      -9.0     -9.4     -9.3     -9.2  ###############
-15.00      -8.1     -8.5     -8.4     -8.3  ################
-14.00      -7.2     -7.7     -7.6     -7.5  ################
-13.00      -6.4     -6.9     -6.8     -6.7  ################
-12.00      -5.7     -6.1     -6.0     -5.9  #################
-11.00      -5.0     -5.4     -5.3     -5.3  #################
-10.00      -4.3     -4.8     -4.7     -4.6  #################
 -9.00      -3.7     -4.2     -4.1     -4.0  ##################
 -8.00      -3.2     -3.6     -3.5     -3.5  ##################
 -7.00      -2.7     -3.1     -3.0     -3.0  ##################
 -6.00      -2.2     -2.6     -2.5     -2.5  ##################
 -5.00      -1.7     -2.1     -2.1     -2.0  ###################
 -4.00      -1.3     -1.7     -1.7     -1.6  ###################
 -3.00      -0.9     -1.3     -1.3     -1.2  ###################
 -2.00      -0.6     -0.9     -0.9     -0.9  ###################
 -1.00      -0.3     -0.6     -0.6     -0.6  ###################
  0.00      -0.0     -0.3     -0.3     -0.3  ####################  < horizon
  1.00      -0.3     -0.6     -0.6     -0.6  ###################
  2.00      -0.6     -0.8     -0.8     -0.9  ###################
  3.00      -0.9     -1.1     -1.2     -1.2  ###################
  4.00      -1.2     -1.5     -1.5     -1.5  ###################
  5.00      -1.6     -1.8     -1.9     -1.9  ###################
  6.00      -2.1     -2.2     -2.3     -2.3  ###################
  7.00      -2.5     -2.7     -2.7     -2.8  ##################
  8.00      -3.0     -3.2     -3.2     -3.3  ##################
  9.00      -3.6     -3.7     -3.7     -3.8  ##################
 10.00      -4.1     -4.2     -4.3     -4.4  ##################
 11.00      -4.8     -4.8     -4.9     -5.0  #################
 12.00      -5.4     -5.4     -5.5     -5.6  #################
 13.00      -6.1     -6.1     -6.2     -6.3  #################
 14.00      -6.9     -6.8     -6.9     -7.1  ################
 15.00      -7.8     -7.6     -7.7     -7.9  ################
 16.00      -8.6     -8.4     -8.6     -8.7  ###############
 17.00      -9.6     -9.3     -9.5     -9.7  ###############
 18.00     -10.6    -10.3    -10.4    -10.6  ###############
 19.00     -11.8    -11.3    -11.5    -11.7  ##############
 20.00     -13.0    -12.4    -12.6    -12.9  #############
 21.00     -14.3    -13.6    -13.8    -14.1  #############
 22.00     -15.8    -14.8    -15.1    -15.4  ############
 23.00     -17.4    -16.2    -16.5    -16.9  ###########
 24.00     -19.2    -17.7    -18.1    -18.5  ###########
 25.00     -21.2    -19.4    -19.8    -20.2  ##########
 26.00     -23.5    -21.2    -21.6    -22.0  #########
 27.00     -26.2    -23.2    -23.6    -24.1  ########
 28.00     -29.3    -25.4    -25.9    -26.3  #######
 29.00     -33.2    -27.8    -28.3    -28.8  ######
 30.00     -38.3    -30.6    -31.1    -31.4  ####
 31.00     -43.5    -31.5    -31.9    -32.1  ####
 32.00     -56.8    -32.2    -32.4    -32.5  ####
 33.00     -48.8    -32.6    -32.6    -32.5  ###
 34.00     -41.4    -32.7    -32.5    -32.2  ####
 35.00     -37.6    -32.4    -32.1    -31.7  ####
 36.00     -35.0    -31.9    -31.5    -31.0  ####
 37.00     -33.2    -31.3    -30.8    -30.3  ####
 38.00     -31.7    -30.6    -30.1    -29.6  #####
 39.00     -30.5    -29.9    -29.4    -28.9  #####
 40.00     -29.5    -29.3    -28.8    -28.3  #####
 41.00     -28.7    -28.7    -28.2    -27.8  ######
 42.00     -28.0    -28.1    -27.7    -27.3  ######
 43.00     -27.4    -27.6    -27.2    -26.8  ######
 44.00     -26.8    -27.2    -26.8    -26.4  ######
 45.00     -26.4    -26.8    -26.4    -26.0  #######
 46.00     -26.0    -26.4    -26.1    -25.7  #######
 47.00     -25.6    -26.1    -25.8    -25.4  #######
 48.00     -25.3    -25.8    -25.5    -25.2  #######
 49.00     -25.0    -25.6    -25.3    -25.0  #######
 50.00     -24.8    -25.4    -25.1    -24.8  #######
 51.00     -24.6    -25.2    -24.9    -24.6  #######
 52.00     -24.5    -25.0    -24.8    -24.5  #######
 53.00     -24.3    -24.9    -24.6    -24.4  #######
 54.00     -24.2    -24.8    -24.5    -24.3  #######
 55.00     -24.2    -24.7    -24.5    -24.3  ########
 56.00     -24.1    -24.6    -24.4    -24.2  ########
 57.00     -24.1    -24.6    -24.4    -24.2  ########
 58.00     -24.0    -24.6    -24.4    -24.2  ########
 59.00     -24.0    -24.6    -24.4    -24.2  ########
 60.00     -24.1    -24.6    -24.4    -24.2  ########
 61.00     -24.1    -24.6    -24.4    -24.3  ########
 62.00     -24.1    -24.6    -24.5    -24.3  ########
 63.00     -24.2    -24.7    -24.6    -24.4  #######
 64.00     -24.3    -24.8    -24.6    -24.5  #######
 65.00     -24.4    -24.9    -24.7    -24.6  #######
 66.00     -24.5    -25.0    -24.8    -24.7  #######
 67.00     -24.6    -25.1    -24.9    -24.8  #######
 68.00     -24.7    -25.2    -25.1    -25.0  #######
 69.00     -24.9    -25.3    -25.2    -25.1  #######
 70.00     -25.0    -25.5    -25.4    -25.3  #######
 71.00     -25.2    -25.6    -25.5    -25.4  #######
 72.00     -25.4    -25.8    -25.7    -25.6  #######
 73.00     -25.5    -26.0    -25.9    -25.8  #######
 74.00     -25.7    -26.2    -26.1    -26.0  #######
 75.00     -26.0    -26.4    -26.3    -26.2  #######
 76.00     -26.2    -26.6    -26.5    -26.4  ######
 77.00     -26.4    -26.8    -26.7    -26.7  ######
 78.00     -26.6    -27.1    -27.0    -26.9  ######
 79.00     -26.9    -27.3    -27.2    -27.2  ######
 80.00     -27.2    -27.6    -27.5    -27.4  ######
 81.00     -27.4    -27.8    -27.8    -27.7  ######
 82.00     -27.7    -28.1    -28.1    -28.0  ######
 83.00     -28.0    -28.4    -28.4    -28.3  ######
 84.00     -28.4    -28.7    -28.7    -28.6  #####
 85.00     -28.7    -29.1    -29.0    -29.0  #####
 86.00     -29.0    -29.4    -29.4    -29.3  #####
 87.00     -29.4    -29.8    -29.7    -29.7  #####
 88.00     -29.8    -30.2    -30.1    -30.1  #####
 89.00     -30.2    -30.6    -30.5    -30.5  ####
 90.00     -30.6    -31.0    -30.9    -30.9  ####

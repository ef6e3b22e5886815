# The Tessera 80, a form-filling terminal that never existed.
#
# A code is one or more bytes, of which the first is a control character. Write a byte as its ASCII
# name, as one character, or in hex such as 0x23. No code may begin with another that goes the same
# way. A model may leave out any code but unlock and the three that make up a page.

name     tessera-80   # the host finds this in TERM
rows     22
columns  80
offset   32           # a number travels as one byte, with this added. Rows and columns count from 0

# From the host. These draw at the host's pen, as text does, and they lock the keyboard.
clear           FF      # removes everything, and takes the pen to the top left
move            ESC =   # then a row and a column
return          CR
new-line        LF      # to the start of the next row
normal          ESC n
bright          ESC b
reverse         ESC r
text-field      ESC T   # then a width and a tab rank. The text that follows fills the field
numeric-field   ESC N   # the same
cursor          ESC C   # puts the user's cursor at the pen, which has to be in a field

# From the host. These leave the form as it is.
lock            ESC L
unlock          ESC U
bell            BEL
message         ESC M   # then a length, and that much text for the line below the form
ignore          NUL
ignore          DEL

# To the host. Send transmits page-start, a page-field for each changed field, and page-end.
page-start      STX
page-field      US      # then a row, a column and the text, without the blanks at its end
page-end        ETX

# To the host. A function key, from f1 to f12, sends only its code.
f1              SOH 1
f2              SOH 2
f3              SOH 3
f4              SOH 4
f5              SOH 5
f6              SOH 6
f7              SOH 7
f8              SOH 8

# Understudy
A stand-in for a dead terminal. It runs a program that was written for a form-filling terminal, the *host*, on a pseudo-terminal, and draws its forms in your terminal window. You edit a form locally, and Send gives the host just the fields that changed.

To build it, and try it with a small costume inventory:

    stet build src/main.stet -o tmp/understudy
    stet build src/wardrobe/main.stet -o tmp/wardrobe
    tmp/understudy tmp/wardrobe

Any program can be the host, and `--model` chooses the table of control codes. The built-in one, [models/tessera-80.table](models/tessera-80.table), describes an invented terminal, and explains how to write another. This host asks for a name, and shows the bytes that come back when you press Enter on three letters:

    tmp/understudy --model models/tessera-80.table sh -c 'printf "\fName \033T# \033U"; page=$(head -c 8 | od -An -c); printf "\f%s" "$page"'

| Key | What it does |
|-|-|
| Enter | Send. The keyboard is then locked until the host unlocks it |
| Tab, Shift-Tab | The next or previous field, in the host's order |
| Up, Down | The nearest field above or below |
| Left, Right, Home, End, Backspace, Delete | As usual, within the field |
| Insert | Switches between typing over and inserting |
| Ctrl-K, Ctrl-U | Erases the rest of the field, or all of it |
| F1 to F12 | Sends the model's code for that key, if it has one |
| Ctrl-L | Redraws the window |
| Ctrl-Q | Hangs up on the host, and exits |

It exits with the host's code, with 0 after Ctrl-Q, with 2 for a bad table or no window, and as a shell does if the host can't be run or is killed. [NOTES.md](NOTES.md) has the finer rules.

## What's proved
- No key alters a protected cell, or the text of any field but the one that has the cursor. No two fields share a cell.
- Typing over a field works whenever it fits and is allowed there, and inserting pushes only blanks off its end. An edit that's refused changes nothing. A numeric field gains nothing but digits, points, minus signs and the blanks that erasing leaves.
- Send lists exactly the fields that differ from the terminal's record of what the host knows, each with its text, in screen order. The bytes of a page are that list and nothing else. No other key sends a page or changes that record.
- A key that arrives while the keyboard is locked changes nothing on the form, and sends nothing. If it's held for later, it's gone as soon as the host draws anything. After the host has drawn, the keyboard opens only when that same form is confirmed.
- No index, sum or conversion in the stand-in's own code can fail, short of a counter reaching 2^64. What it assumes instead is in its few `panic` calls, and is checked as it runs.

## What's only tested
- That the window's confirmation comes after every key that was pressed before it showed the form. That is how a key that's pressed under lock, but arrives late, is kept from the next form. It relies on the window answering cursor position requests in order with its keys, as VT100-style terminals do.
- Reading the table, decoding the host's bytes, and where the host's text and fields land.
- Which key does what, tab order, deleting, and drawing the form in the window, where the host's bytes can't act as escape sequences.
- Passing keys and pages between those proved parts, carrying bytes over the pseudo-terminal, hanging up, signals and exit codes. test/real_terminals.py tries those on the built program.

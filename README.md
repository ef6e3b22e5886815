# Understudy
A stand-in for a dead terminal. It runs a program that was written for a form-filling terminal, the *host*, on a pseudo-terminal, and draws its forms in your terminal window. You edit a form locally, and Send gives the host just the fields that changed.

The window has to use UTF-8. In one that doesn't, accented letters are refused.

To build it, and try it with a small costume inventory:

    stet build src/main.stet -o tmp/understudy
    stet build src/wardrobe/main.stet -o tmp/wardrobe
    tmp/understudy tmp/wardrobe

Any program can be the host, and `--model` chooses the table of control codes. The built-in one, [models/tessera-80.table](models/tessera-80.table), describes an invented terminal, and explains how to write another. This host asks for a name, and shows the bytes that come back when you press Enter on three letters:

    tmp/understudy --model models/tessera-80.table sh -c 'printf "\fName \033T# \033U"; page=$(head -c 8 | od -An -c); printf "\f%s" "$page"'

| Key | What it does |
|-|-|
| Enter | Send. The keyboard is then locked until the host unlocks it. If a field is suspect, it stops instead |
| Tab, Shift-Tab | The next or previous field, in the host's order |
| Up, Down | The nearest field above or below |
| Left, Right, Home, End, Backspace, Delete | As usual, within the field |
| Insert | Switches between typing over and inserting |
| Ctrl-K, Ctrl-U | Erases the rest of the field, or all of it |
| Ctrl-Z | Puts the field back to what the host last wrote or was last sent |
| Ctrl-D | Types the field's last entry in place of its whole text |
| F1 to F12 | Sends the model's code for that key, if it has one. If a field is changed, it stops instead |
| Esc | During a stop, goes back to editing |
| Ctrl-Y | During a stop, goes on and sends what was stopped. After a function key, that puts every field back, so your changes are lost |
| Ctrl-L | Redraws the window |
| Ctrl-Q | Hangs up on the host, and exits. If a field is changed, or the host hasn't answered a page, it warns first, and a second Ctrl-Q hangs up |

Whenever a page is sent, each field's text becomes the *last entry* for the row and column where that field begins, even if you didn't change it. So Ctrl-D copies a field from the last card, even after a search form, unless that form has a field that begins in the same place. Like a paste, an entry is refused if it doesn't fit, or if a numeric field doesn't allow one of its characters.

Unless you're inserting, typing in a numeric field's first cell replaces the whole number. A field turns red if a character, a paste or a last entry is refused in it. Such a field is *suspect*, and so is a numeric field that you've changed to something that isn't a number. So a date such as `2027-01-07` in a numeric field needs Ctrl-Y after Enter. During a stop, other typing is dropped with a bell.

A paste is over once nothing more of it has arrived for 2 s. If the window hasn't marked its end by then, it's refused whole, and whatever arrives later is keys. Until then every key counts as more of the paste, even Ctrl-Q, so if a paste seems stuck, press nothing for 2 s.

At a hang-up, the host and the rest of its process group get SIGHUP, and 2 s to end. Whatever is left is then killed.

It exits with the host's code, with 0 after Ctrl-Q, with 2 for a bad table or no window, and as a shell does if the host can't be run or is killed. [NOTES.md](NOTES.md) has the finer rules.

## What's proved
These rules are about what the terminal does with a key, or with a command from the host. Turning bytes into those keys and commands, passing each key on once and in order, and showing the result in your window are only tested.

A field is *changed* if it differs from what the host last wrote there or was last sent. The keyboard is *open* when it's neither locked nor stopped.

**Typing**
- No key alters a protected cell. None alters the text of any field but the one that has the cursor, except Ctrl-Y at a function key's stop. No two fields share a cell, and each is on the screen.
- On an open keyboard, typing over a field works whenever it fits and is allowed there. It replaces just those cells, or the whole text if it begins in a numeric field's first cell.
- On an open keyboard, a character or a paste either goes into the cursor's field whole, or rings the bell and marks that field.
- Inserting pushes only blanks off a field's end, and deleting takes only the cells that it should. An edit that's refused leaves the text and the cursor as they were.
- You can type nothing into a numeric field but digits, points and minus signs. Ctrl-Z puts back exactly what the host last wrote or was last sent, even if that has letters.

**Sending**
- A page has exactly the changed fields, each with its text, in screen order, and nothing else. Only Enter sends one, or Ctrl-Y after Enter has stopped.
- The host can wipe out your typing only by drawing over it. A character replaces one cell, a new field replaces those that it overlaps, and a clear removes them all. What the host writes never counts as your change.
- Each page is queued for the host once. Until you hang up or the host's line fails, no queued byte is lost, repeated or moved ahead of another.

**Repeating**
- Sending a page makes each field's text, without the blanks at its ends, the last entry for the place where that field begins. There are none at first, and nothing else makes, alters or removes one.
- On an open keyboard, Ctrl-D puts the last entry for the cursor's field in place of its whole text, with the cursor just after it. It's refused just if the entry doesn't fit or isn't allowed there. With no last entry, it leaves the form as it is.
- Ctrl-D never sends anything. The rules for typing, marks, stops and the lock cover it too.

**Marks and stops**
- A character, paste or last entry that's refused *marks* the cursor's field, and nothing else marks one. The mark stays until you press Ctrl-U or Ctrl-Z in that field, you press Esc when Enter has stopped there, you go on from a function key's stop, a page is sent, or the host removes the field.
- On an open keyboard, Enter sends a page just if no field is suspect. Otherwise it stops in the first cell of the first suspect field, with the reason that fits that field.
- Apart from blanks at its ends, a number is empty, or is an optional minus sign and then digits, with at most one point.
- On an open keyboard, a function key that the model has stops if a field is changed, and otherwise sends its code.
- During a stop, Esc opens the keyboard with the text and the cursor as they were. Ctrl-Y sends the page or the stopped key's code, and locks the keyboard. At any other time those two do nothing.
- Going on from a function key's stop puts every field back to what the host last wrote or was last sent, so no page can have that typing. It removes every mark, and the cursor goes to its own field's first cell.
- No other key ends a stop, sends anything during it, alters the form or is kept for later.
- If the host draws or locks, the stop ends with nothing sent. Any other command leaves the stop and its form as they are, so Ctrl-Y can't send for a different form.

**The lock**
- A key that arrives while the keyboard is locked changes nothing on the form, and sends nothing.
- If the host locks an open keyboard without drawing, your keys are *held*. When it unlocks, they do just what they would have done on an open keyboard, in order. They're dropped if it draws first, or if you press Enter or a function key that the model has.
- After the host has drawn and unlocked, the stand-in asks your window to confirm that it has shown the form. Only a whole answer to the latest request can open the keyboard, and only if the form is still the same. That the keyboard does then open is only tested.
- No key is used until the terminal has obeyed all that has been read from the host, in order.

**Hanging up**
- Ctrl-Q decides to hang up just if it has already warned, or if no field is changed and the host has unlocked the keyboard since the last page. No other key does.
- Otherwise it warns, which sends nothing, and leaves the form, the lock and any held keys as they are. The next Ctrl-Q then decides to hang up, unless you first press a key that isn't ignored. Nothing from the host changes that.
- That Ctrl-Q gets through while the host keeps talking, and the hang-up itself, are only tested.

**A hostile host**
- No byte within a message from the host is taken for a code, and a message doesn't end before the length that it gives. Showing one alters nothing but its own line. Finding where it begins, and going on after its last byte, are only tested.
- Decoding the host's bytes, obeying them, laying out a frame and encoding a page can't panic, short of 2^64 unlocks.
- While the host runs, your window is sent only bells, requests for the cursor's position, and *frames*, the pictures of the screen that Stet's display library makes.
- No other index, sum or conversion in the stand-in's own code can fail, short of a counter reaching 2^64.

The proofs assume that Stet's libraries do what they say, including that a frame's text can't act as an escape sequence. Five `panic` calls are checked as it runs: that the built-in table is valid, that the process library has no input queued for the host, and that the host's process ID, an exit code and a signal's number are in range.

## What's only tested
- That a key which is pressed under lock, but arrives late, is kept from the next form. The stand-in moves the window's cursor to a few random positions, asks where it is at each, and drops keys until the answer comes. That relies on the window answering in order with its keys, as VT100-style terminals do. An old answer has about one chance in four billion of passing for a new one. The tests delay both directions, lose answers, resize the window and start new runs.
- Reading the table, which commands the host's bytes stand for, where its pen goes, and what it draws on protected cells.
- Which bytes from the window are which key, that bytes which aren't UTF-8 count as a refused character, that an unlisted key takes no typing with it, and when a paste is over.
- Which characters and pastes the model lacks, where the cursor goes, tab order, and that inserting works when there's room.
- That Ctrl-Q's warning rings the bell, and shows for just as long as it's true.
- That a key which is pressed during a stop, but arrives after the host has ended it, is dropped. That relies on the window's answer too.
- What a frame shows, including red fields, a stop's status line and `Nothing to repeat`, that a request only moves the cursor and asks where it is, and that the host's last screen is printed with no control characters.
- Carrying bytes over the pseudo-terminal, that those which are waiting go once there's room, that the host isn't handed the window, hanging up and its 2 s, signals and exit codes. The scripts in test/ try those on the built program, with the largest form, the largest page, and a page that waits behind it.

## What isn't covered
- A page counts as sent even if the host refuses it. A function key or one Ctrl-Q can then lose that typing with no warning.
- A key that's dropped under lock rings the bell, but marks nothing. If you type on, Enter sends the field without it.
- If the host draws while a paste or a character is still arriving, that's dropped under lock too. A paste that never ends counts as arriving for 2 s, and a Latin-1 window's `Â` or `Ã` for up to 1 s.
- A page can cross with a new form that the stand-in hasn't read yet, as it could on a serial line. A host that redraws by itself has to allow for that.
- A message's length is trusted. A host that overstates it loses the bytes that follow, even a clear or an unlock. If it understates it, the rest is read as text and codes, and can overwrite what you typed.
- A stop lasts only until the host draws or locks. Once it has unlocked again, whatever you're still typing lands on the form. So if it redraws even a clock during a stop, and you type on without looking, the rest of the next card goes into this one.
- tmux, screen and mosh answer for your window. With one of those at the far end of a slow link, a key that you press while you still see LOCKED can reach the next form.
- When a script that started the host ends at a hang-up, Linux sends the host a second SIGHUP, which can interrupt its save. A host should ignore SIGHUP while it saves.
- The host runs with your rights. Nothing that it sends down its line can control your window, but it could open the window itself, as any program of yours can.

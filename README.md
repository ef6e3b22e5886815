# Understudy
Understudy lets a program that was written for an obsolete form-filling terminal run in a modern terminal window on Linux. It runs that program, the *host*, on a pseudo-terminal, and draws its forms. You edit a form locally, and Enter sends your changes to the host as one *page*. The keyboard is then locked until the host unlocks it.

It makes three promises:
1. Typing never alters a protected cell or spills into another field.
2. Send transmits exactly the changed fields, in screen order.
3. Keys pressed while the keyboard is locked are never applied to a different form.

Each is [partly proved and partly tested](#whats-proved-and-whats-only-tested), and there are [limits](#limits).

## Change and save a costume
Use a window of at least 80 columns by 24 rows. From this folder, build the stand-in and a small costume inventory, and start them:

    stet build src/main.stet -o tmp/understudy
    stet build src/wardrobe/main.stet -o tmp/wardrobe
    tmp/understudy tmp/wardrobe

You'll see the first of three costumes, with the cursor at the start of its name:

    Costume   Odette's tutu                         Owned     3
    Ballet    Swan Lake                             On loan   1
    Size      S
    Repairs   Feathers loose on the left hip

1. Press Ctrl-U to erase the name, and type `Odile's tutu`. The status line at the bottom says `1 changed`.
2. Press Tab three times to reach Owned, and type `4`, which replaces the 3. The status line says `2 changed`.
3. Press Enter. The inventory answers `Saved. 2 fields came in that page.`
4. Press F8 for the next costume, and then F7 to come back. Your changes are still there.
5. Press F3 to leave. The inventory prints `The wardrobe is closed.` It keeps its stock in memory, so the next run starts afresh.

## Run your own host
Run `tmp/understudy [--model FILE] PROGRAM [ARGUMENT...]`. The file is a table of the old terminal's control codes. The built-in one, [models/tessera-80.table](models/tessera-80.table), describes an invented terminal, and explains how to write another.

The stand-in exits with the host's code, with 0 after Ctrl-Q, with 2 for a bad table or no window, and as a shell does if the host can't be run or is killed.

## Keys
| Key | What it does |
|-|-|
| Enter, or the keypad's Enter | Sends the page, or stops if a field is suspect. This is the old terminal's Send key. |
| Tab, Shift-Tab | Goes to the next or previous field, in the host's order. |
| Up, Down | Goes to the nearest field above or below. |
| Left, Right, Home, End | Moves within the field. |
| Backspace or Ctrl-H, Delete | Deletes the character before the cursor, or the one under it. |
| Insert | Switches between typing over and inserting. |
| Ctrl-K, Ctrl-U | Erases the rest of the field, or all of it. |
| Ctrl-Z | Puts the field back to what the host last wrote or was last sent. |
| Ctrl-D | Replaces the field's text with its *last entry*, which is what a field in that place held the last time that its form was sent. |
| F1 to F12 | Sends the model's code for that key, if it has one, or stops if a field is changed. |
| Esc | Goes back to editing from a stop. |
| Ctrl-Y | Goes on from a stop, and sends what was stopped. After a function key, that puts every field back, so your changes are lost. |
| Ctrl-L | Redraws the window. |
| Ctrl-Q | Hangs up on the host, and exits. If a field is changed or a page is unanswered, it warns first, and a second Ctrl-Q hangs up. |

A field is *changed* if it differs from what the host last wrote there or was last sent. If a character, a paste or a last entry is refused, the bell rings, and the field is *marked* in red. A marked field is *suspect*, and so is a numeric field that you've changed to something that isn't a number, such as `2027-01-07`. When a key *stops*, the bell rings, nothing is sent, and the status line says why. [NOTES.md](NOTES.md) has the finer rules.

## What's proved, and what's only tested
`stet prove` checks the proofs, and `stet test --scripts` runs the tests. The proofs are about what the terminal does with each key and each command from the host.

**Typing.** It's proved that no key alters a protected cell, and that no two fields share a cell. A key alters the text of only the field that has the cursor, except when Ctrl-Y puts every field back.

**Sending.** It's proved that a page has exactly the changed fields, with their text, in screen order, and that what the host writes never counts as your change. Each page is queued for the host once, and no queued byte is lost, repeated or reordered until you hang up or the line fails. That waiting bytes do go once the line has room is only tested.

**The lock.** It's proved that a key which arrives under lock alters no field and sends nothing. It's used later only if the host locked the keyboard by itself, and unlocks it with nothing drawn. A key can also be pressed under lock and arrive late, so after a new form the stand-in asks your window a question, and drops keys until it answers. It's proved that only the whole answer to the latest question can open the keyboard, and only for the same form. That this keeps late keys out, and that the keyboard does open, are only tested. An old answer has about one chance in four billion of passing for a new one.

These are proved too:
- While you can edit, what you type in a field goes into it whole, or rings the bell and marks it. A numeric field takes only digits, points and minus signs.
- Enter never sends while a field is suspect. Ctrl-Y sends only what was stopped, and other typing that arrives during a stop goes nowhere. Going on from a function key's stop leaves none of your changes to be sent later.
- Ctrl-D types only the last entry for its own field's place, and sends nothing.
- One Ctrl-Q alone decides to hang up only if no field is changed and no page is unanswered. A second in a row always does.
- Showing a message alters nothing but its own line. Decoding and obeying the host's bytes can't crash the stand-in, short of 2^64 unlocks.
- While the host runs, your window gets only bells, those questions, and pictures of the screen from Stet's display library.

The proofs assume that Stet's libraries do what they say, including that a picture's text can't act as an escape sequence. That the built-in table is valid, and a few facts about processes, are checked as the program runs.

The rest is only tested. That includes reading the table, which bytes stand for which key or command, where a message or a paste begins and ends, passing each key on once and in order, tab order, and what the window shows. It also includes the pseudo-terminal, signals, exit codes and the hang-up itself, which the scripts in test/ try on real processes.

## Limits
**Your window**
- It has to use UTF-8. In one that doesn't, accented letters are refused.
- In a window that doesn't mark its pastes, a paste is just keys, so a line break in one presses Enter.
- If a paste seems stuck, press nothing for 2 s. Until it's over, every key counts as more of it, even Ctrl-Q.
- A key whose bytes arrive apart can be typed as text. On a bad link, Left can become `[D`.
- A long message is cut off at the window's edge, with no sign.
- With NO_COLOR, a marked field shows only while it has the cursor.
- The status line can say READY while keys are dropped. That lasts for good in a window that's smaller than the system says, and also happens while the host locks and unlocks faster than the window answers.
- tmux, screen and mosh answer for your window. With one of those at the far end of a slow link, a key that you press while you still see LOCKED can reach the next form.

**Your typing**
- A page counts as sent even if the host refuses it. A function key or one Ctrl-Q can then lose that typing with no warning.
- A key that's dropped under lock rings the bell, but marks nothing, so Enter sends the field without it. The same goes for a paste or a character that's still arriving when the host draws.
- A stop lasts only until the host draws or locks. If it redraws even a clock and unlocks, and you type on without looking, the rest of the next card goes into this one.

**The host**
- A page can cross with a new form that the stand-in hasn't read yet, as it could on a serial line. A host that redraws by itself has to allow for that.
- A message's length is trusted. If it's too long, the bytes that follow are lost, even an unlock. If it's too short, the rest is read as text and codes, and can overwrite what you typed.
- In a table, `#` begins a comment, so as a byte of a code it has to be written `0x23`.
- The host runs with your rights, so it could open your window itself, as any program of yours can.

**Hanging up**
- A hang-up doesn't end the host's input. The host gets SIGHUP and 2 s to end, so one that saves only when its input ends is killed without saving.
- When a script that started the host ends at a hang-up, Linux sends the host a second SIGHUP. A host should ignore SIGHUP while it saves.
- SIGUSR1 and SIGALRM aren't hang-ups. They end the stand-in at once, and the host is killed with no SIGHUP.

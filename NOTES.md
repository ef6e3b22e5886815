# Notes

## Open questions
- **Should Ctrl-Q also ask when the only thing to lose is keys that are being held?** It doesn't, since no field has changed yet, and neither warning would be true. So if the host locks a fresh form and you type on, one Ctrl-Q loses those keys.

## Rules that always hold
1. My typing never alters a protected cell.
2. My typing never spills into another field.
3. Send transmits exactly the fields that I changed, in screen order.
4. A key that I press while the keyboard is locked is never applied to a different form.
5. I can't type anything but digits, a point or a minus sign into a numeric field.
6. Nothing that the host sends can crash the stand-in or take control of my window.
7. No byte within a message alters the form or the lock.
8. One Ctrl-Q alone never loses a changed field or a page that the host hasn't answered.
9. However stuck or talkative the host is, two Ctrl-Qs in a row hang up.

## Other rules
- The window is the terminal window that the program is started in. It opens no X11 or Wayland window of its own.
- Anything that the host draws makes a different form, since it can show another costume by rewriting one label. Its message line doesn't.
- A key that's pressed under lock is used only if the host locked the keyboard by itself, and unlocks it with nothing drawn. Keys pressed after Send are always dropped: they were meant for the next form, which may never come.
- A field is changed if it differs from what the host last wrote there or was last sent. One that was typed in and then put back isn't.
- There's no pause after an unlock, even inside tmux, screen or mosh, since it would drop quick typing. README.md gives the limit that this puts on rule 4.
- The keyboard starts out locked, and only the host can unlock it. There's no Reset key, since it could send a page for a form that the host has replaced.
- After an unlock, keys are dropped until the window has answered a request for its cursor position. It's asked again after 1 s, 2 s, 4 s and so on. In a window that never answers, or has only one row or two cells, only Ctrl-Q and Ctrl-L work.
- Send and the function keys are never held. Pressing one under lock also drops the keys that were being held.
- A key that's dropped or refused rings the bell, and the status line says why until the next key is used. Keys that README.md doesn't list, such as Esc, Page Down and Alt with a letter, are ignored in silence.
- The cursor is always in a field, if there is one. It doesn't skip ahead when a field is full. After a clear, it starts in the field of lowest tab rank, unless the host places it. Fields of equal rank go in screen order.
- A paste goes into one field, whole or not at all. One line break at its end is left out, and a paste with any other, or with a tab, is refused.
- The character set is Latin-1, both ways. Other characters can't be typed.
- A numeric field checks each character, and not the whole number, so the host has to refuse `1-2`. The host may write any text there.
- Send with no changes transmits an empty page. An emptied field is sent with no text. A change is sent once, so a host that refuses a page has to remember it.
- A function key leaves the changes unsent. They're lost if the host then clears the form.
- A new field replaces the whole of any field that it overlaps. The host's text wraps at the end of a row, and from the bottom to the top. Nothing scrolls.
- An unknown code, a field that doesn't fit in its row, and anything drawn off the screen are left out, and the status line says so.
- The host's message stays until the next one, or until Send, a function key or a clear. It has exactly as many bytes as its length says, and each control character in it shows as `?`, even one that begins a code.
- The window needs two more rows than the model has. A smaller one follows the cursor.
- The host's line starts out raw, with the model's size, and the host's errors go to it too. Once the host has closed it altogether, it isn't heard again, even if it opens /dev/tty.
- When Ctrl-Q asks, it rings the bell, sends nothing and keeps any keys that are being held. The status line says `Not answered yet. Ctrl-Q again to hang up` or `Not sent. Ctrl-Q again to hang up`, in place of any other notice.
- A page is answered when the host next unlocks the keyboard, even if the page was empty or the host hasn't read it. A function key needs no answer.
- Any key that isn't ignored withdraws the warning, and does what it would have done. That includes Ctrl-L, and a key that's held, dropped or refused. Nothing from the host, and no answer from the window, makes the next Ctrl-Q ask again.
- The warning also goes once it's no longer true. The stand-in doesn't then hang up by itself, since the host may have refused the page.
- A signal or a closed window hangs up without asking.
- At a hang-up, the host gets SIGHUP at once, and is killed 2 s later. It may not have read the last page, and may find only the start of a very large one.
- When the host ends by itself, its last screen is printed. Keys that are still on their way are dropped, for up to 1 s, so that the shell doesn't get them.

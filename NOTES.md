# Notes

## Open questions
None.

## Rules that always hold
1. My typing never alters a protected cell.
2. My typing never spills into another field.
3. Send transmits exactly the fields that I changed, in screen order.
4. A key that I press while the keyboard is locked is never applied to a different form.
5. I can't type anything but digits, a point or a minus sign into a numeric field.
6. Nothing that the host sends can crash the stand-in or take control of my window.
7. No byte within a message alters the form or the lock.
8. One Ctrl-Q alone never loses a changed field or a page that the host hasn't answered.
9. However stuck or talkative the host is, two Ctrl-Qs in a row hang up.
10. Enter never sends a page while a field is suspect.
11. No key that's dropped during a stop ever reaches a field or the host.
12. Ctrl-Y sends only what was stopped, once, and never for a different form.
13. Ctrl-D never brings back an older entry, another place's entry, or typing that I didn't send.
14. Ctrl-D sends nothing to the host by itself.
15. At a hang-up, nothing in the host's process group is killed before it has had its 2 s.
16. Typing that I abandon at a function key's stop is never sent.
17. On an open keyboard, each character that I type in a field goes into it, or is refused with a bell and a mark.

## Other rules
- The window is the terminal window that the program is started in. It opens no X11 or Wayland window of its own.
- Anything that the host draws makes a different form, since it can show another costume by rewriting one label. Its message line doesn't.
- A key that's pressed under lock is used only if the host locked the keyboard by itself, and unlocks it with nothing drawn. Keys pressed after Send are always dropped: they were meant for the next form, which may never come.
- A field is changed if it differs from what the host last wrote there or was last sent. One that was typed in and then put back isn't.
- There's no pause after an unlock, even inside tmux, screen or mosh, since it would drop quick typing. README.md gives the limit that this puts on rule 4.
- The keyboard starts out locked, and only the host can unlock it. There's no Reset key, since it could send a page for a form that the host has replaced.
- After an unlock, keys are dropped until the window has answered a request for its cursor position. It's asked again after 1 s, 2 s, 4 s and so on. In a window that never answers, or has only one row or two cells, only Ctrl-Q and Ctrl-L work.
- Send and the function keys that the model has are never held. Pressing one under lock also drops the keys that were being held. A function key that the model lacks is held like any other key.
- A key that's dropped or refused rings the bell, and the status line says why until the next key is used. Keys that README.md doesn't list, such as Page Down, Alt with a letter and rxvt's Shift-F11, are ignored in silence, and take nothing that follows with them. So are Esc and Ctrl-Y outside a stop, even under lock.
- The cursor is always in a field, if there is one. It doesn't skip ahead when a field is full. After a clear, it starts in the field of lowest tab rank, unless the host places it. Fields of equal rank go in screen order.
- A paste goes into one field, whole or not at all. One line break at its end is left out, and a paste with any other, or with a tab, is refused.
- Once nothing more of a paste has arrived for 2 s, it's over, and is refused whole, or held or dropped as any paste would be by then. The status line says `That paste never ended`. Whatever arrives later is keys, and a late end marker is ignored.
- Nothing from the host extends those 2 s. The window isn't asked for its cursor position during a paste, and an earlier answer doesn't count as more of it, unless it arrives in pieces.
- The character set is Latin-1, both ways. Other characters can't be typed.
- Typed bytes that aren't UTF-8 are refused like a character that the model lacks, and the keys after them still work. The window's encoding isn't guessed. They're refused at once, except C2 and C3 (Latin-1's `Â` and `Ã`), which may begin a character that the model has. Those count as arriving with the next byte, or after 1 s.
- A numeric field checks each character as it's typed, and the whole number at Enter. The host may write any text there.
- Unless Insert is on, a character or non-empty paste that's accepted in a numeric field's first cell replaces the field's whole text.
- Ctrl-Z puts the cursor's field back to what the host last wrote or was last sent, and goes to its first cell. That isn't typing, so the host's letters return to a numeric field too. Under lock it's held or dropped like other edits.
- Whenever a page is sent, by Enter or Ctrl-Y, each field's text becomes the *last entry* for the row and column where that field begins, without the blanks at its ends. That includes unchanged fields, the host's own text and empty fields.
- A last entry lasts for the run, until a later page has a field that begins there. It outlives a clear and a function key.
- Ctrl-D types the last entry for the cursor's field in place of its whole text, wherever the cursor is in it, and even with Insert on. The cursor ends just after the entry, in the same field. An empty entry empties the field. Under lock it's held or dropped like other edits.
- A last entry goes in whole or not at all, as a paste does. It's refused if it's longer than the field, or if the field is numeric and it has anything but digits, points and minus signs. That includes the host's own `n/a` or `1,250`.
- If there's no last entry, or the form has no fields, Ctrl-D rings the bell and the status line says `Nothing to repeat`. The text and the cursor stay, and nothing is marked.
- A field is *marked* when a character, a paste or a last entry is refused in it, for any reason, even if the field is unchanged. A key that's dropped marks nothing, and nor does a function key that the model lacks.
- A mark goes only with Ctrl-U or Ctrl-Z in that field, with Esc at Enter's stop on that field, with Ctrl-Y at a function key's stop, when a page is sent, or when the host removes the field. Retyping the field leaves it, and so do Ctrl-D and the host's writing there.
- A field is *suspect* if it's marked, or if it's numeric, changed and not a number. Apart from blanks at its ends, a number is empty, or is an optional minus sign and then at least one digit, with at most one point anywhere after the sign.
- Marked fields are red, even with the cursor in them. During a stop, so is every suspect field.
- On an open keyboard, Enter *stops* if a field is suspect: it rings the bell and sends nothing. The cursor goes to the first cell of the first one in screen order. The reason is `Some typing was refused` if that one is marked, and otherwise `Not a number`.
- A function key that the model has stops if a field is changed. The cursor stays, and the reason is `Changes will be lost`.
- During a stop, the status line has `STOPPED`, the reason, `Esc: back | Ctrl-Y: go on` and the hint for Ctrl-Q. They fill 80 columns, so `INS`, `NUM` and the count of changes are left out. Ctrl-Q's warning takes the place of the reason and hints.
- During a stop, Esc returns to editing, with the cursor where it is, and Ctrl-Y sends the changed fields as they stand, or just the function key's code. Ctrl-L and Ctrl-Q work as usual, and the stop stays. Any other key that isn't ignored is dropped with a bell, and leaves the reason showing.
- A key that arrives within 50 ms of Esc can't be told from that key with Alt. Both are then ignored, and the stop stays.
- If the host draws or locks during a stop, the stop ends with nothing sent, and keys are dropped, not held, until it unlocks. Nothing else from the host ends a stop.
- Once the host has ended a stop, the keyboard opens at its next unlock, without waiting for you. README.md gives the limit that this puts on a stop.
- Send with no changes transmits an empty page. An emptied field is sent with no text. A change is sent once, so a host that refuses a page has to remember it.
- Going on from a function key's stop puts every field back, as Ctrl-Z would, and removes every mark, whatever the host does next. The cursor goes to its own field's first cell, and last entries stay as they were.
- A new field replaces the whole of any field that it overlaps. The host's text wraps at the end of a row, and from the bottom to the top. Nothing scrolls.
- An unknown code, a field that doesn't fit in its row, and anything drawn off the screen are left out, and the status line says so.
- The host's message stays until the next one, or until a clear, or until a page or a function key's code is sent. It has exactly as many bytes as its length says, and each control character in it shows as `?`, even one that begins a code.
- The window needs two more rows than the model has. A smaller one follows the cursor.
- The host's line starts out raw, with the model's size, and the host's errors go to it too. Once the host has closed it altogether, it isn't heard again, even if it opens /dev/tty.
- When Ctrl-Q asks, it rings the bell, sends nothing and keeps any keys that are being held. The status line says `Not answered yet. Ctrl-Q again to hang up` or `Not sent. Ctrl-Q again to hang up`, in place of any other notice.
- Ctrl-Q doesn't ask when only held keys would be lost.
- A page is answered when the host next unlocks the keyboard, even if the page was empty or the host hasn't read it. A function key needs no answer.
- Any key that isn't ignored withdraws the warning, and does what it would have done. That includes Ctrl-L, Esc and Ctrl-Y during a stop, and a key that's held, dropped or refused. Nothing from the host, and no answer from the window, makes the next Ctrl-Q ask again.
- The warning also goes once it's no longer true. The stand-in doesn't then hang up by itself, since the host may have refused the page.
- SIGHUP, SIGINT, SIGQUIT, SIGTERM and a closed window hang up without asking. No other signal is a hang-up.
- At a hang-up, the host and the rest of its process group get SIGHUP at once, and 2 s to end, whether or not they still hold the line. Whatever is left is then killed. If they all end sooner, the stand-in exits then. A process that has left the group is left alone.
- During those 2 s the line stays open, and what's written to it is dropped. The host may not have read the last page, and may find only the start of a very large one. Another signal doesn't shorten the time.
- The group also gets SIGCONT, in case it's stopped. Once its first process has ended, Linux sends the rest a second SIGHUP, and the stand-in sends SIGURG, which programs ignore by default, to find out whether any is left.
- The stand-in becomes the parent of the host's orphans, for as long as it runs.
- When the host ends by itself, its last screen is printed. Keys that are still on their way are dropped, for up to 1 s, so that the shell doesn't get them.

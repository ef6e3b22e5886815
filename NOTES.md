# Notes

## Open questions
None.

## Rules that always hold
1. My typing never alters a protected cell.
2. My typing never spills into another field.
3. Send transmits exactly the fields that I changed, in screen order.
4. A key that I press while the keyboard is locked is never applied to a different form.
5. I can't type anything but digits, a point or a minus sign into a numeric field.
6. Nothing that the host sends can crash the stand-in or take control of my window.
7. No byte within a message alters the form or the lock.
8. One Ctrl-Q alone never loses a changed field or a page that the host hasn't answered.
9. However stuck or talkative the host is, two Ctrl-Qs in a row hang up.
10. Enter never sends a page while a field is suspect.
11. No key that's dropped during a stop ever reaches a field or the host.
12. Ctrl-Y sends only what was stopped, once, and never for a different form.
13. Ctrl-D never brings back an older entry, another place's entry, or typing that I didn't send.
14. Ctrl-D sends nothing to the host by itself.
15. At a hang-up, nothing in the host's process group is killed before it has had its 2 s.
16. Typing that I abandon at a function key's stop is never sent.
17. On an open keyboard, each character that I type in a field goes into it, or is refused with a bell and a mark.

## Other rules
README.md has the keys and the limits, and explains *changed*, *marked*, *suspect*, *stop* and *last entry*.

**The lock**
- The keyboard starts out locked, and only the host can unlock it. Anything that the host draws makes a different form, since it can show another costume by rewriting one label. Its message line doesn't.
- If the host locks an open keyboard, keys are *held*, and used in order when it unlocks. They're dropped if it draws first, or if you press Enter or a function key that the model has, which is dropped too. Under any other lock, as after Send, every key is dropped.
- The question that follows an unlock asks for the window's cursor position. It's asked again after 1 s, 2 s, 4 s and so on, but never during a paste. In a window that never answers, or has only one row or two cells, only Ctrl-Q and Ctrl-L work.

**Typing**
- A key that's dropped or refused rings the bell, and the status line says why until the next key is used. Keys that README.md doesn't list, such as Page Down, Alt with a letter and rxvt's Shift-F11, are ignored in silence, and take nothing that follows with them. So are Esc and Ctrl-Y outside a stop, even under lock. A key that arrives within 50 ms of Esc counts as that key with Alt.
- The cursor is always in a field, if there is one, and doesn't skip ahead when a field is full. After a clear, it starts in the field of lowest tab rank, unless the host places it. Fields of equal rank go in screen order.
- The character set is Latin-1, both ways. Any other character is refused, and so are bytes that aren't UTF-8, and the keys after them still work. That happens at once, except that C2 and C3 (Latin-1's `Â` and `Ã`) may begin a character that the model has, so they wait for the next byte, or for 1 s.
- A paste goes into one field, whole or not at all. One line break at its end is left out, and a paste with any other, or with a tab, is refused. Once nothing more of it has arrived for 2 s, it's over, and is refused with `That paste never ended`, or held or dropped as any paste would be by then. Whatever arrives later is keys, and a late end marker is ignored. Nothing from the host extends those 2 s, and nor does the window's answer to an earlier question, unless it arrives in pieces.
- Unless Insert is on, a character or non-empty paste that's accepted in a numeric field's first cell replaces the field's whole text. The host may write any text in a numeric field, and Ctrl-Z brings that back, letters and all. Ctrl-Z leaves the cursor in the field's first cell.
- Whenever a page is sent, each field's text, without the blanks at its ends, becomes the last entry for the row and column where that field begins. That includes unchanged and empty fields. The entry lasts for the run, until a later page has a field that begins there.
- Ctrl-D replaces the whole text even with Insert on, and leaves the cursor just after the entry. An entry is refused whole if it's longer than the field, or has a character that a numeric field doesn't allow, as the host's own `n/a` or `1,250` does. With no entry or no field, Ctrl-D only rings the bell and says `Nothing to repeat`.

**Sending, marks and stops**
- Send with no changes transmits an empty page, and an emptied field is sent with no text. A change is sent once, so a host that refuses a page has to remember it.
- Only a refused character, paste or last entry marks a field, and it does so even if the field is unchanged. The mark goes only with Ctrl-U or Ctrl-Z in that field, with Esc at Enter's stop on that field, with Ctrl-Y at a function key's stop, when a page is sent, or when the host removes the field.
- Apart from blanks at its ends, a number is empty, or is an optional minus sign and then at least one digit, with at most one point anywhere after the sign.
- Enter stops in the first cell of the first suspect field in screen order. The reason is `Some typing was refused` if that one is marked, and otherwise `Not a number`. A function key's stop leaves the cursor where it is, and the reason is `Changes will be lost`.
- During a stop, every suspect field is red. The status line has just `STOPPED`, the reason, and the hints for Esc, Ctrl-Y and Ctrl-Q, or else `STOPPED` and Ctrl-Q's warning. Ctrl-L and Ctrl-Q work as usual, and the stop stays. Any other key that isn't ignored, apart from Esc and Ctrl-Y, is dropped with a bell, and leaves the reason showing.
- Esc leaves the text and the cursor as they are. Ctrl-Y sends the changed fields as they stand, or just the function key's code. After that code, the cursor is in its own field's first cell. If the host draws or locks, the stop ends with nothing sent, and keys are dropped, not held, until it unlocks.

**The host and the window**
- A new field replaces the whole of any field that it overlaps. The host's text wraps at the end of a row, and from the bottom to the top. Nothing scrolls.
- An unknown code, a field that doesn't fit in its row, a cursor outside any field and anything drawn off the screen are left out, and the status line says so.
- The host's message stays until the next one, or until a clear, or until a page or a function key's code is sent. Each control character in it shows as `?`, even one that begins a code.
- The window needs two more rows than the model has. A smaller one follows the cursor.
- The host's line starts out raw, with the model's size, and the host's errors go to it too. Once the host has closed it altogether, it isn't heard again, even if it opens /dev/tty.
- When the host ends by itself, its last screen is printed. Keys that are still on their way are dropped, for up to 1 s, so that the shell doesn't get them.

**Hanging up**
- Ctrl-Q's warning rings the bell, sends nothing and keeps any held keys. The status line says `Not answered yet. Ctrl-Q again to hang up` or `Not sent. Ctrl-Q again to hang up`, in place of any other notice. A page is answered when the host next unlocks the keyboard, even if the page was empty or the host hasn't read it. A function key needs no answer.
- Any key that isn't ignored withdraws the warning, even one that's held, dropped or refused, and does what it would have done. The warning also stops showing once it's no longer true, and the stand-in doesn't then hang up by itself. Nothing from the host, and no answer from the window, makes the next Ctrl-Q ask again.
- SIGHUP, SIGINT, SIGQUIT, SIGTERM and a closed window hang up without asking. No other signal is a hang-up.
- At a hang-up, the host's whole process group gets SIGHUP and SIGCONT at once, and 2 s to end, which another hang-up doesn't shorten. The stand-in exits as soon as they've all ended, or else kills what's left. A process that has left the group is left alone. Meanwhile the line stays open, and what's written to it is dropped. The host may not have read the last page, and may find only the start of a very large one.
- The stand-in is the parent of the host's orphans for as long as it runs. At a hang-up, once the group's first process has ended, it sends the rest SIGURG, which programs ignore by default, to find out whether any is left.

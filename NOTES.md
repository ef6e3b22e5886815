# Notes

## Open questions
- **What is "an ordinary window"?** It's taken to be the terminal window that the program is started in. It opens no X11 or Wayland window of its own.
- **What is "a different form"?** The host can show another costume by rewriting one label, so anything that it draws counts as a different form. Its message line doesn't.
- **May a key pressed while the keyboard is locked be used at all?** Only if the host locked the keyboard by itself, and unlocks it with nothing drawn. Keys pressed after Send are always dropped: they were meant for the next form, which may never come.
- **Is a field "changed" if it was typed in and then put back?** No. It's changed if it differs from what the host last wrote there or was last sent.

## Rules that always hold
1. My typing never alters a protected cell.
2. My typing never spills into another field.
3. Send transmits exactly the fields that I changed, in screen order.
4. A key that I press while the keyboard is locked is never applied to a different form.
5. I can't type anything but digits, a point or a minus sign into a numeric field.
6. Nothing that the host sends can crash the stand-in or take control of my window.

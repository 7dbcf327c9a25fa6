# Log Pattern Watch
A live monitor that collapses a growing log into message templates.

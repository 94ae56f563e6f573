12 Oak
6 Elm

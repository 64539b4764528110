.excused-rows { max-height: 12rem; overflow-y: auto; margin: 0; overflow-wrap: anywhere }

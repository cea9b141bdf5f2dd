p { overflow-wrap: anywhere }

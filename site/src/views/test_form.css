label { overflow-wrap: anywhere }

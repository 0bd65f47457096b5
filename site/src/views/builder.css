.benefit, small { font-size: 13px }

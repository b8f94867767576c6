.orders td .row { justify-content: end; padding-block: .375rem }

{"emergencies":[{"id":"06648bd1823c89c7793bf03346bfea05","reason":"alarm","at":{"x":6,"y":0},"reach":1,"began_at":"2027-01-05T00:00:00.000Z","wait_hours":24,"clean_samples":1,"ended_at":"2027-01-05T00:00:00.000Z","stage":"waiting","declared":{"member_id":"m06648bd181223272cdcfbd984d4b8d0c","name":"laboratory","at":"2027-01-08T09:45:38.469Z"},"ended":{"member_id":"m06648bd181223272cdcfbd984d4b8d0c","name":"laboratory","at":"2027-01-08T09:45:38.469Z"},"waiting_for":["b"]},{"id":"06648bd18230d0aebf097ab7cf26ce99","reason":"a sewer broke","at":{"x":2,"y":0},"reach":0,"began_at":"2027-01-01T00:00:00.000Z","wait_hours":24,"clean_samples":1,"stage":"active","declared":{"member_id":"m06648bd1816d3c5b061093a560f056a0","name":"field_officer","at":"2027-01-08T09:45:38.466Z"},"waiting_for":[]},{"id":"06648bd1821190b565f668a56eb7091f","reason":"a sewer broke","at":{"x":0,"y":0},"reach":0,"began_at":"2027-01-01T00:00:00.000Z","wait_hours":24,"clean_samples":1,"ended_at":"2027-01-02T00:00:00.000Z","stage":"cleared","declared":{"member_id":"m06648bd1816d3c5b061093a560f056a0","name":"field_officer","at":"2027-01-08T09:45:38.458Z"},"ended":{"member_id":"m06648bd1816d3c5b061093a560f056a0","name":"field_officer","at":"2027-01-08T09:45:38.462Z"},"waiting_for":[],"cleared_on":["06648bd18201f06bdbfc78ae202dd8c1"]}]}